// The line that says what's next for a card, whether it's free or reserved.
import icons { Icon }
import ../rules/outlook { Loss }
import ../rules/standing { Standing }
import ../words

// A loss that's this near is shown in red.
const soon_minutes = 6 * 60

pub view NextLoss(loss: Loss?) {
  match loss {
    some(next) => <span class="loss" class.soon={next.minutes < soon_minutes}>
      <Icon name={icons.hourglass}/>{words.loss(next)}
    </span>
    none => <span class="loss soon">"No vase life left"</span>
  }
}

pub view StandingLine(standing: Standing) {
  match standing {
    :on_course => <span class="standing on-course"><Icon name={icons.check}/>"On course"</span>
    :leave_within(minutes) => <span class="standing soon">
      <Icon name={icons.hourglass}/>"Leave within {words.span(minutes)}"
    </span>
    :cool_within(minutes) => <span class="standing needs-cooling">
      <Icon name={icons.snowflake}/>"Cool within {words.span(minutes)}"
    </span>
    :wont_make_it => <span class="standing soon"><Icon name={icons.x}/>"Won’t make it"</span>
  }
}
