// A drawing of a flower, which hangs its head and fades as its life runs out.
import ../rules/aging { Life, Shape, Variety, life_of }

pub view Bloom(variety: Variety, life: Life) {
  live wilt = 100 - min(100, life * 100 / life_of(variety.vase_days))
  live head_x = 24 + @wilt / 10
  live head_y = 21 + @wilt / 8

  <svg
    class="bloom"
    viewBox="0 0 52 64"
    aria-hidden="true"
    style.filter="saturate({100 - @wilt * @wilt / 130}%)"
  >
    <path class="stalk" d="M24 63 C24 44 {24 - @wilt / 12} {30 - @wilt / 6} {@head_x} {@head_y}"/>
    <path class="leaf" d="M24 57 Q9 55 8 40 Q22 43 24 57" transform="rotate({-@wilt / 2} 24 57)"/>
    <path class="leaf" d="M24 53 Q36 52 38 41 Q26 42 24 53" transform="rotate({@wilt / 2} 24 53)"/>
    <g
      transform="translate({@head_x} {@head_y}) rotate({@wilt * 4 / 3})"
      fill={variety.color.petal}
      stroke={variety.color.shade}
    >
      <Head shape={variety.shape}/>
    </g>
  </svg>
}

view Head(shape: Shape) {
  match shape {
    :rose => {
      for petal in 0..5 { <circle cy="-7" r="7.5" transform="rotate({petal * 72})"/> }
      <circle r="9"/>
      <path fill="none" d="M0 0 a1.6 1.6 0 1 1 2.4 1.6 a3.6 3.6 0 1 1 -1 -6 a5.6 5.6 0 0 1 2 10"/>
    }
    :tulip => {
      <path d="M0 -18 Q12 -8 0 8 Q-12 -8 0 -18"/>
      <path d="M11 -15 Q16 9 0 9 Q-7 -6 11 -15"/>
      <path d="M-11 -15 Q-16 9 0 9 Q9 -4 -11 -15"/>
    }
    :daisy => {
      for petal in 0..12 {
        <ellipse cy="-9" rx="2.8" ry="6.5" transform="rotate({petal * 30})"/>
      }
      <circle r="4.5" fill="#7a5a1e" stroke="#c9a227"/>
    }
    :lily => {
      for petal in 0..6 {
        <path d="M0 0 Q8 -8 0 -18 Q-8 -8 0 0" transform="rotate({petal * 60})"/>
      }
      for anther in 0..6 {
        <circle cy="-5" r="0.9" fill="#8a4512" stroke="none" transform="rotate({anther * 60})"/>
      }
    }
    :spray => {
      <Floret x={8} y={-3}/>
      <Floret x={-1} y={-11}/>
      <Floret x={-5} y={2}/>
    }
  }
}

view Floret(x: Int, y: Int) {
  <g transform="translate({x} {y})">
    for petal in 0..5 { <circle cy="-4" r="3.6" transform="rotate({petal * 72})"/> }
    <circle r="2" fill="#fbe48a" stroke="none"/>
  </g>
}
