// A game, with who is playing it and all that has happened so far.
import json { Json }
import ./board { Board, CrabId, Side, side_of }
import ./game { Game, Play, is_sequel }
import ./opponent { Level }
import ./planner { Raid }
import ./setup { Setup }

// The thief that kept one of the computer's crabs from splitting.
pub data Fear is Json { thief: CrabId, victim: CrabId }

pub fn Fear.of(raid: Raid) -> Fear { Fear { thief: raid.thief, victim: raid.victim } }

pub data Entry { before: Game, play: Play, after: Game, feared: Fear? = none }

// The board once the move was made, before anything regrew or withered.
pub fn Entry.unweathered(self) -> Board {
  :move(move) = @play else return @before.board
  @before.board.after(move) else panic("an entry's move was refused")
}

// How much a crab's anemones regrew as the turn ended. It's negative if they withered.
pub fn Entry.growth(self, id: CrabId) -> Int {
  @after.board.crabs[id].claws.total() - @unweathered().crabs[id].claws.total()
}

// `intended` is the play that the computer has chosen to finish its turn with.
pub type Bout {
  pub readonly setup: Setup,
  pub readonly game: Game,
  pub readonly history: List<Entry>,
  pub intended: Play? = none,
}
  // However it's played, undone or loaded, no bout outlasts round 17.
  claim @game.ends_in_time() and every entry in @history { entry.before.ends_in_time() }
  // It's always of the kind that was chosen.
  claim @game.kind == @setup.kind()
    and every entry in @history { entry.before.kind == @setup.kind() }

pub fn Bout.new(setup: Setup) -> Bout {
  claim result.setup == setup

  Bout { setup, game: setup.opening(), history: [] }
}

pub fn Bout.awaits_person(self) -> Bool { @setup.awaits_person(@game) }

// The computer's opening isn't a person's to take back.
pub fn Bout.can_undo(self) -> Bool {
  claim result == any entry in @history {
    not entry.before.is_over() and (@setup is :friend(_, _) or entry.before.turn == @setup.side())
  }

  @history.any(entry => @setup.awaits_person(entry.before))
}

pub fn Bout.plays(self) -> List<Play> { @history.map(entry => entry.play) }

pub fn Bout.is_unfinished(self) -> Bool { not @history.is_empty() and not @game.is_over() }

// The computer's level, if it's the computer's turn.
pub fn Bout.awaited_level(self) -> Level? {
  if @game.is_over() or @awaits_person() { none } else { @setup.level() }
}

pub fn Bout.thefts_by(self, side: Side) -> Int {
  @history.count(
    entry => entry.before.turn == side and entry.play is :move(move) and move.step is :steal(_)
  )
}

// Returns false, and changes nothing, if the play isn't allowed.
pub fn Bout.play(edit self, play: Play, feared: Fear? = none) -> Bool {
  claim result == (old @game).allows(play)
  claim result or identical(self, old self)
  claim if result { is_sequel(old @game, play, @game) }
  claim if result {
    @history == old @history + [Entry { before: old @game, play, after: @game, feared }]
  }

  claim @setup == old @setup

  after = @game.after(play) else return false
  @history.push(Entry { before: @game, play, after, feared })
  @game = after
  @intended = none
  true
}

// Returns false, and changes nothing, if the play isn't allowed or isn't a person's to make.
pub fn Bout.play_for_person(edit self, play: Play) -> Bool {
  claim result
    == ((old @game).allows(play) and (@setup is :friend(_, _) or old @game.turn == @setup.side()))
  claim if result { is_one_play_on(old self, self, play) } else { identical(self, old self) }

  // Nobody moves the computer's crabs for it.
  claim if result and @setup is :computer(_, _, _, _) and play is :move(move) {
    side_of(move.crab) == @setup.side()
  }

  @awaits_person() and @play(play)
}

// Makes one play, if it's the computer's turn. It chooses a whole turn at once and keeps to that,
// since a split may only be safe because of the move that follows it.
pub fn Bout.play_for_computer(edit self, seed: u32) {
  claim if old (@setup is :computer(_, _, _, _)
      and @game.turn != @setup.side()
      and not @game.is_over()) {
    @history.last() is some(entry) and is_one_play_on(old self, self, entry.play)
  } else {
    identical(self, old self)
  }

  // It never moves a person's crab, whatever a save says that it intended.
  claim every at in old @history.size..@history.size {
    if @history[at].play is :move(move) { side_of(move.crab) != @setup.side() }
  }

  level = @awaited_level() else return
  if @intended is some(second) and @play(second) { return }

  decision = opponent.decide(@game, level, seed)
  if not @play(decision.plays[0], feared: decision.feared.map(Fear.of)) {
    panic("a decision was refused")
  }

  @intended = decision.plays.get(1)
}

spec fn is_one_play_on(before: Bout, after: Bout, play: Play) -> Bool {
  is_sequel(before.game, play, after.game)
    and after.history.size == before.history.size + 1
    and after.setup == before.setup
}

// The play to suggest next. If a turn began as advised, this is the rest of that same turn.
pub fn Bout.hint(self) -> Play {
  if @setup is :lesson(lesson) and lesson.required_play(@game) is some(play) { return play }
  if @game.moves_left == 1
      and @history.last() is some(entry)
      and advised_turn(entry.before) is [first, second]
      and first == entry.play {
    return second
  }

  advised_turn(@game)[0]
}

fn advised_turn(game: Game) -> List<Play> { opponent.decide(game, :champion, 0).plays }

// Takes back a person's last play, and whatever the computer has done since.
pub fn Bout.undo(edit self) {
  claim if old @can_undo() {
    @history.size < old @history.size and @game == (old @history)[@history.size].before
  } else {
    identical(self, old self)
  }

  claim @history == (old @history)[..@history.size]
  claim @setup == old @setup

  // It stops at the last play that a person made, and no sooner.
  claim if old @can_undo() { @awaits_person() }
  claim every at in @history.size + 1..old @history.size {
    not @setup.awaits_person((old @history)[at].before)
  }

  if not @can_undo() { return }
  @intended = none
  while @history.pop() is some(entry) {
    @game = entry.before
    if @awaits_person() { return }
  }
}
