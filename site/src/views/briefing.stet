// What a lesson asks for.
import ../lessons { Lesson }
import ../session

pub view Briefing(lesson: Lesson) {
  <section class="briefing">
    <header>
      <h2>"Lesson {Int(lesson) + 1} of {Lesson.all.size}"</h2>
      <button class="small" on.click={session.leave_lessons()}>"Back to the bout"</button>
    </header>
    <h3>{lesson.title}</h3>
    <p>{lessons.briefing(lesson)}</p>
  </section>
}
