.boxer, .turned, .upright { transition: transform 0.5s ease-in-out }
.out { scale: 0; opacity: 0; transition: scale 0.8s 0.6s, opacity 0.8s 0.6s }

path { stroke-linecap: round; stroke-linejoin: round }
.shadow { fill: #12343b24 }

/* No arrow reaches a crab's middle, so a press there goes through to the button for its cell. */
.shadow, .shell { pointer-events: none }

.guard { fill: none; stroke: var(--side); stroke-width: 4.5 }
.plate { fill: var(--side); stroke: var(--side-dark); stroke-width: 1.8 }
.mosaic { fill: var(--side-light); stroke: var(--side-dark); stroke-width: 1.1 }
.eye { fill: #fff; stroke: var(--side-dark); stroke-width: 1.3 }
.pupil { fill: #16121f }

.limb-edge { fill: none; stroke: var(--side-dark); stroke-width: 6 }
.limb { fill: none; stroke: var(--side-light); stroke-width: 3.6 }
.bands { fill: none; stroke: var(--side); stroke-width: 3.6; stroke-dasharray: 3 4; stroke-linecap: butt }
.leg { animation: patter 0.18s 3 }

.name {
  fill: var(--side-dark);
  stroke: #fffbe9;
  stroke-width: 4;
  stroke-linejoin: round;
  paint-order: stroke;
  font-size: 13px;
  font-weight: 700;
  text-anchor: middle;
}

/* A phone draws the pool at about half size. */
@media (max-width: 520px) {
  .name { stroke-width: 5; font-size: 20px }
}

.arriving { animation: arrive 0.6s ease-in-out }

@keyframes arrive {
  from { translate: var(--from-x) var(--from-y) }
  50% { scale: 1.2 }
}

@keyframes patter {
  25% { transform: rotate(13deg) }
  75% { transform: rotate(-13deg) }
}
