// The clam on the sand, with the shadows of the fish passing over it.
import ./clam { Hearing }
import ./editor
import ./fish
import ./pearls
import ./player
import ./preview
import ./shell { GiantClam }
import ./tune { Time }

const shadow_spacing = 96

// This many shadows are drawn on each side of the clam.
const shadow_reach = 7

pub view Stage() {
  live mood = player.clam.mood()
  live reaction = player.latest?.reaction else :rest

  <div class="stage">
    <svg
      viewBox="-220 -255 440 380"
      role="img"
      aria-label="The clam is {player.clam.openness()}% open"
    >
      <g class="reaction-{@reaction.name}">
        <GiantClam
          openness={player.clam.openness()}
          mood={@mood}
          pearls={pearls.count}
          wears_earmuffs={preview.play.running}
        />
      </g>
      <Shadows/>
      // A splash outlasts its beat, and fades out by itself.
      if player.last_snap is some(time) { <Splash key={time}/> }
      if @mood == :asleep { <Snores/> } else { <Thought/> }
    </svg>
    <p class="mood">
      <strong>{@mood.label}</strong>
      <span>
        if preview.play.running { "It can't hear the preview." } else { {describe(player.latest)} }
      </span>
    </p>
  </div>
}

fn describe(latest: Hearing?) -> Text {
  hearing = latest else return "It hasn't heard a thing yet."
  note = hearing.sound else return "A rest."
  verb = match hearing.reaction {
    :snap => "Snapped at"
    :flinch => "Flinched at"
    :relax => "Expected"
    :accept | :rest => "Didn't mind"
  }

  "{verb} {note.label}: surprise {hearing.prediction.surprise(note).text()}"
}

// Each shadow glides for one beat, so that it reaches the clam just as its note sounds.
view Shadows() {
  <g class="shadows" style.--beat="{editor.current.beat_length().ms()}ms">
    for time in max(player.now - shadow_reach, 0)..=player.now + shadow_reach {
      <Shadow time={time}/>
    }
  </g>
}

view Shadow(time: Time) {
  degree = editor.tune.degree_at(time) else return
  ahead = time - player.now

  <g
    class="shadow"
    style.translate="{ahead * shadow_spacing}px {70 - degree * 26}px"
    style.opacity={1.0 - F64(ahead.abs()) / F64(shadow_reach)}
  >
    <path d={fish.outline} transform="scale(1.8 1.5) translate(-24 -14)"/>
  </g>
}

view Thought() {
  live favorite = player.forecast.hearings[0].prediction.favorite()

  <g class="thought">
    <circle cx="150" cy="-196" r="5"/>
    <circle cx="162" cy="-207" r="8"/>
    <ellipse cx="190" cy="-232" rx="34" ry="24"/>
    <text x="190" y="-223">"{@favorite?.label else ""}?"</text>
  </g>
}

view Snores() {
  <g class="snores">
    for i in 0..3 {
      <text x="150" y="-170" style.animation-delay="{i * -1}s">"z"</text>
    }
  </g>
}

view Splash() {
  <g class="splash">
    <ellipse class="shock" cy="60" rx="230" ry="60"/>
    for i in 0..16 {
      <circle
        cx={i * 25 - 190}
        r={4 + i * 7 % 9}
        style.--drift="{(i - 8) * 9}px"
        style.animation-duration="{700 + i * 370 % 800}ms"
      />
    }
    <text y="-130">"SNAP!"</text>
  </g>
}
