// The dragon and its egg, drawn in SVG. A dragon grows with each method that it leaves behind.
import ../../share/colors { Color }
import ../../share/levels { Level }
import ../../share/methods { Method }

pub type Mood = curious | puzzled | delighted

// The picture is decoration, so a screen reader skips it.
pub view DragonPicture(color: Color, method: Method, level: Level, mood: Mood = :curious) {
  live growth = F64(level.beaten(method)) / F64(level.muddles().size)
  live size = 0.76 + 0.24 * @growth

  <svg class="dragon {color.name} {mood.name}" viewBox="0 0 240 220" aria-hidden="true">
    <ellipse class="shadow" cx="120" cy="211" rx={70.0 * @size} ry="7"/>
    <g transform="translate(120 210) scale({@size}) translate(-120 -210)">
      <g class="creature">
        <g transform="translate(94 142) scale({0.45 + 0.65 * @growth})"><Wing/></g>
        <g transform="translate(146 142) scale(-1 1) scale({0.45 + 0.65 * @growth})"><Wing/></g>
        <Body/>
        <Head horn_size={0.5 + 0.7 * @growth} mood={mood} is_crowned={method.is_grown()}/>
      </g>
      if method is :adds {
        <path
          class="eggshell"
          d="m66 160 16 13 13-15 13 17 14-16 13 16 13-17 12 15 14-13c2 34-22 52-54 52s-56-18-54-52Z"
        />
      }
    </g>
    match mood {
      :curious => {}
      :puzzled => <path class="question" d="M190 36c0-16 24-16 24-1 0 10-12 10-12 21m0 12v1"/>
      :delighted => <path
        class="sparkles"
        d="m36 30 4 11 11 4-11 4-4 11-4-11-11-4 11-4Zm166-14 3 9 9 3-9 3-3 9-3-9-9-3 9-3Zm20 42 2 6 6 2-6 2-2 6-2-6-6-2 6-2Z"
      />
    }
  </svg>
}

view Wing() {
  <g class="wing">
    <path
      class="membrane"
      d="M0 0C-14-40-48-60-82-52c12 12 12 26 8 40 14-4 22 4 24 18 12-8 24-2 30 12Z"
    />
    <path class="rib" d="M-4-4-72-14M-4-2l-45 6"/>
  </g>
}

view Body() {
  <path class="dark" d="m199 153 17-25 9 29-13-3Z"/>
  <path class="skin" d="M148 200c44 8 68-14 66-50-12 26-34 30-60 18Z"/>
  <ellipse class="skin" cx="120" cy="163" rx="42" ry="45"/>
  <ellipse class="belly" cx="120" cy="170" rx="26" ry="33"/>
  <path class="stripe" d="M99 157q21 7 42 0m-45 14q24 8 48 0m-44 15q20 6 40 0"/>
  <path class="arm" d="M86 146q-2 16 12 19m56-19q2 16-12 19"/>
  <ellipse class="dark" cx="92" cy="202" rx="19" ry="10"/>
  <ellipse class="dark" cx="148" cy="202" rx="19" ry="10"/>
  <path class="claws" d="M82 205v4m9-3v4m58-4v4m9-5v4"/>
}

view Head(horn_size: F64, mood: Mood, is_crowned: Bool) {
  <g class="head">
    <path
      class="horn"
      transform="translate(90 54) scale({horn_size})"
      d="M-10 6Q-22-14-16-34-4-16 11-6Z"
    />
    <path
      class="horn"
      transform="translate(150 54) scale({horn_size})"
      d="M10 6Q22-14 16-34 4-16-11-6Z"
    />
    <path class="dark" d="M74 70 50 62l7 15-9 10 24 10Zm92 0 24-8-7 15 9 10-24 10Z"/>
    if not is_crowned { <path class="dark" d="m108 46 12-19 12 19Z"/> }
    <ellipse class="skin" cx="120" cy="86" rx="52" ry="44"/>
    <ellipse class="snout" cx="120" cy="107" rx="33" ry="21"/>
    <circle class="cheek" cx="82" cy="98" r="7"/>
    <circle class="cheek" cx="158" cy="98" r="7"/>
    <path class="line" d="M111 97v2m18-2v2"/>
    <Face mood={mood}/>
    if is_crowned {
      <path class="crown" d="M99 48 95 20l14 12 11-19 11 19 14-12-4 28q-21-7-42 0Z"/>
    }
  </g>
}

view Face(mood: Mood) {
  if mood is :delighted {
    <path class="line" d="M88 80q10-14 20 0m24 0q10-14 20 0"/>
    <path class="ink" d="M104 107q16 4 32 0c-2 21-30 21-32 0Z"/>
    <ellipse class="tongue" cx="120" cy="118" rx="7" ry="4"/>
  } else {
    <g class="eyes">
      for x in [98, 142] {
        <ellipse class="white" cx={x} cy="76" rx="12" ry="13"/>
        <circle class="ink" cx={x + 2} cy="77" r="8"/>
        <circle class="white" cx={x + 5} cy="73" r="3"/>
      }
    </g>
    if mood is :puzzled {
      <path class="line" d="m88 59 16-3m30 0q9-7 17-1m-43 60q6-6 12-1t12-2"/>
    } else {
      <path class="white" d="m126 115 4 7 3-10Z"/>
      <path class="line" d="M105 109q15 13 30 0"/>
    }
  }
}

pub view EggPicture(color: Color) {
  <svg class="egg {color.name}" viewBox="0 0 100 120" aria-hidden="true">
    <ellipse class="shadow" cx="50" cy="113" rx="30" ry="5"/>
    <path class="snout" d="M50 6c22 0 40 38 40 66 0 24-18 40-40 40S10 96 10 72C10 44 28 6 50 6Z"/>
    <circle class="skin" cx="36" cy="46" r="9"/>
    <circle class="skin" cx="66" cy="68" r="12"/>
    <circle class="dark" cx="35" cy="86" r="7"/>
    <circle class="dark" cx="59" cy="30" r="5"/>
    <circle class="skin" cx="58" cy="98" r="5"/>
  </svg>
}
