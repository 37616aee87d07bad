// The sand and the reef behind the clam, and the sunbeam that casts each fish's shadow on it.
import ./player
import ./tune { step_count }

pub view Seabed(children: view()) {
  <div class="seabed">
    <Scenery/>
    <Sunbeam/>
    children()
  </div>
}

view Sunbeam() {
  step = player.playhead else return
  (left, right) = (F64(step) * 100.0 / F64(step_count), F64(step + 1) * 100.0 / F64(step_count))

  <div class="sunbeam" style.--left="{left}%" style.--right="{right}%"></div>
}

view Scenery() {
  <svg
    class="scenery"
    viewBox="0 0 1600 480"
    preserveAspectRatio="xMidYMax slice"
    aria-hidden="true"
  >
    <defs>
      <linearGradient id="sand" x2="0" y2="1">
        <stop stop-color="#2f97a5"/>
        <stop offset="0.35" stop-color="#9ccfbc"/>
        <stop offset="1" stop-color="#ecdfb4"/>
      </linearGradient>
    </defs>
    <path
      class="far-reef"
      d="M0 130Q70 70 150 110Q240 60 340 115Q470 80 560 120Q680 85 800 130Q930 75 1040 115Q1170 70 1280 120Q1440 60 1600 115V480H0Z"
    />
    for x in [70, 330, 545, 590, 1035, 1080, 1290, 1530] { <Kelp x={x}/> }
    <path fill="url(#sand)" d="M0 170Q250 130 520 160T1080 155T1600 150V480H0Z"/>
    for row in 0..6 {
      <Ripple y={215 + row * row * 5 + row * 24} shift={row * 70 % 160}/>
    }
    for x in [180, 510, 1105, 1450] { <Coral x={x}/> }
    <path
      class="starfish"
      transform="translate(1060 440)"
      d="M0 -16L6 -5L24 -5L10 3L15 14L0 8L-15 14L-10 3L-24 -5L-6 -5Z"
    />
  </svg>
}

view Kelp(x: Int) {
  <g transform="translate({x} 180) scale({0.7 + F64(x % 7) / 14.0})">
    <path
      class="kelp"
      style.animation-delay="{x * -7}ms"
      d="M0 0Q-16 -35 0 -65T-2 -135M12 0Q30 -28 18 -52T26 -100M-12 0Q-32 -22 -22 -44T-32 -80"
    />
  </g>
}

view Ripple(y: Int, shift: Int) {
  <path class="ripple" d="M{-shift} {y}q80 -14 160 0{"t160 0".repeat(10)}"/>
}

view Coral(x: Int) {
  <g class="coral" transform="translate({x} 200)">
    for angle in [-52, -18, 16, 50] {
      <path
        transform="rotate({angle})"
        d="M0 0Q-4 -28 0 -58M-2 -26Q-10 -36 -13 -50M-1 -34Q7 -40 10 -52"
      />
    }
  </g>
}
