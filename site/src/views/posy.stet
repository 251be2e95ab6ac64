// The first few flowers of a card, fanned out as if they were tied together.
import ../rules/reach { Flower }
import ./bloom { Bloom }

pub view Posy(flowers: [Flower]) {
  live count = min(3, flowers.size)

  <div class="posy" class.mixed={@count > 1}>
    for i, flower in flowers[..@count] key i {
      <div style.rotate="{(2 * i + 1 - @count) * 13}deg">
        <Bloom variety={flower.variety} life={flower.life}/>
      </div>
    }
  </div>
}
