// Draws a card's vase life so far, and its next three days if it stays or if it's cooled.
import ../rules/aging { Life, life_per_day }
import ../rules/outlook { Outlook, cooled }
import ../rules/reach { Flower }
import ../rules/trend { Point }
import ../shop
import ../words
import ./warmth { warmth }

const hours_ahead = 72
const minutes_ahead = hours_ahead * 60

// The edges of the plot, within the drawing.
const left = 30
const right = 490
const top = 10
const bottom = 170

// Each dot has a numbered tag, in a row above the plot, where no line runs.
const tag_y = -14
const tag_radius = 11
const tag_gap = 24
const most_tags = (right - left) / tag_gap + 1

type Scale { minutes_back: Int, top_days: Int }

fn Scale.new(pasts: [List<Point>]) -> Scale {
  starts = pasts.filter_map(points => points.first())
  most_life = starts.map(point => point.life).max() else 1
  Scale {
    minutes_back: starts.map(point => -point.minutes).max() else 0,
    top_days: most_life.ceil_div(4 * life_per_day) * 4,
  }
}

fn Scale.x(self, minutes: Int) -> Int {
  left + (minutes + @minutes_back) * (right - left) / (@minutes_back + minutes_ahead)
}

fn Scale.y(self, life: Life) -> F64 {
  F64(bottom) - F64(life * (bottom - top)) / F64(@top_days * life_per_day)
}

fn Scale.line(self, points: [Point]) -> Text {
  points.map(point => "{@x(point.minutes)},{@y(point.life).to_fixed(1)}").join(" ")
}

pub view LifeChart(outlook: Outlook) {
  live pasts = outlook.flowers.map(
    flower => trend.life_so_far(shop.board.lot_of(flower), shop.board.part_of(flower))
  )
  live scale = Scale(@pasts)
  live weakest_part = shop.board.part_of(outlook.weakest)
  live marks = deadline_marks(@scale, outlook)
  live tags = tags_for(@marks)

  <figure>
    <svg
      viewBox={if @tags.is_empty() { "0 0 530 192" } else { "0 -28 530 220" }}
      role="img"
      aria-label="Days of vase life so far, and for the next three days"
    >
      for i, spell in trend.spells(@weakest_part) key i {
        <rect
          class={warmth(spell.celsius)}
          x={@scale.x(spell.from)}
          y={top}
          width={@scale.x(spell.to) - @scale.x(spell.from)}
          height={bottom - top}
        />
      }
      <Axes scale={@scale}/>
      <Tags tags={@tags}/>
      for i, points in @pasts key i { <polyline class="past" points="{@scale.line(points)}"/> }
      if outlook.is_warmer_than_cooler {
        <g class="cooled">
          <Forecast scale={@scale} flowers={cooled(shop.board, outlook.flowers)}/>
        </g>
      }
      <g class="stays" class.cooled={not outlook.is_warmer_than_cooler}>
        <Forecast scale={@scale} flowers={outlook.flowers}/>
        for i, mark in @marks key i {
          <circle cx={mark.x} cy={mark.y} r="3.5"><title>{mark.label}</title></circle>
        }
      </g>
    </svg>
    <figcaption>
      <b class="stays" class.cooled={not outlook.is_warmer_than_cooler}>
        "If it stays {outlook.card.place.whereabouts}"
      </b>
      if outlook.is_warmer_than_cooler { <b class="cooled">"If it’s cooled now"</b> }
      <span>"A dot is the last moment to leave for a city."</span>
      if not @tags.is_empty() { <Key tags={@tags}/> }
    </figcaption>
  </figure>
}

view Axes(scale: Scale) {
  for quarter in 0..=4 {
    days = scale.top_days * quarter / 4
    y = scale.y(days * life_per_day)
    <line x1={left} x2={right} y1={y} y2={y}/>
    <text x={left - 5} y={y + 4.0} text-anchor="end">"{days} d"</text>
  }
  <line class="now" x1={scale.x(0)} x2={scale.x(0)} y1={top} y2={bottom}/>
  <text x={scale.x(0)} y={bottom + 16} text-anchor="middle">"Now"</text>
  <text x={right} y={bottom + 16} text-anchor="middle">"In 3 days"</text>
  if scale.x(0) > 130 {
    <text x={left} y={bottom + 16}>"{words.span(scale.minutes_back)} ago"</text>
  }
}

view Forecast(scale: Scale, flowers: [Flower]) {
  live points = List.filled_by(hours_ahead + 1, hour => trend.life_after(flowers, hour * 60))
  live last = trend.life_after(flowers, minutes_ahead)

  <polyline class="ahead" points="{scale.line(@points)}"/>
  <text class="ends" x={right + 5} y={scale.y(@last.life) + 4.0}>{words.days(@last.life)}</text>
}

// The last moment to leave for a customer, and where its dot is.
type Mark { minutes: Int, x: Int, y: F64, label: Text }
type Tag { x: Int, marks: List<Mark> }

fn deadline_marks(scale: Scale, outlook: Outlook) -> List<Mark> {
  marks = outlook.prospects.filter_map(prospect => {
    minutes = try prospect.minutes_to_leave
    if minutes > minutes_ahead { return none }
    life = trend.life_after(outlook.flowers, minutes).life
    Mark { minutes, x: scale.x(minutes), y: scale.y(life), label: words.label(prospect.customer) }
  })

  marks.sorted_by(mark => mark.minutes)
}

// Each tag is as near its dot as the others allow. If the row is too short, neighbors share one.
fn tags_for(marks: [Mark]) -> List<Tag> {
  groups = marks.chunks(max(1, marks.size.ceil_div(most_tags))).list()
  var tags = List<Tag>(), leftmost = left
  for i, group in groups {
    rightmost = right - (groups.size - 1 - i) * tag_gap
    x = group[0].x.clamp(leftmost, rightmost)
    tags.push(Tag { x, marks: group })
    leftmost = x + tag_gap
  }

  tags
}

view Tags(tags: [Tag]) {
  for i, tag in tags key i {
    <g class="tag">
      for j, mark in tag.marks key j {
        <polyline
          class="leader"
          points="{mark.x},{mark.y.to_fixed(1)} {mark.x},{top} {tag.x},{tag_y + tag_radius}"
        />
      }
      <circle cx={tag.x} cy={tag_y} r={tag_radius}/>
      <text x={tag.x} y={tag_y}>"{i + 1}"</text>
    </g>
  }
}

view Key(tags: [Tag]) {
  <ul class="key" aria-label="The dots">
    for i, tag in tags key i {
      for j, mark in tag.marks key j {
        <li>
          <b>"{i + 1}"</b>
          <span><span class="city">{mark.label}</span>" in {words.span(mark.minutes)}"</span>
        </li>
      }
    }
  </ul>
}
