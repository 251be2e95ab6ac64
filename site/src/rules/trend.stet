// A card's vase life over time, for its chart and its story.
import ./aging { Celsius, Life, life_of }
import ./lot { Lot }
import ./part { Part, Stay }
import ./reach { Flower }

// Minutes count from now, so those in the past are negative.
pub data Point { minutes: Int, life: Life }
pub data Spell { from: Int, to: Int, celsius: Celsius }

pub fn spells(part: Part) -> List<Spell> {
  var found = List<Spell>(), from = -part.history().sum(stay => stay.minutes)
  for stay in part.history() {
    found.push(Spell { from, to: from + stay.minutes, celsius: stay.climate.celsius })
    from += stay.minutes
  }

  found
}

pub fn life_so_far(lot: Lot, part: Part) -> List<Point> {
  var minutes = -part.history().sum(stay => stay.minutes), life = life_of(lot.fresh_days)
  var points: List<Point> = [Point { minutes, life }]
  for stay in part.history() {
    // The line bends where the life ran out.
    if 0 < life < stay.life_used() {
      points.push(Point { minutes: minutes + life / stay.climate.pace, life: 0 })
    }

    minutes += stay.minutes
    life = max(0, life - stay.life_used())
    points.push(Point { minutes, life })
  }

  points
}

// The life of the shortest-lived flower, if they all stay where they are.
pub fn life_after(flowers: [Flower], minutes: Int) -> Point {
  least = flowers.map(flower => Int(flower.life) - minutes * flower.climate.pace).min()
    else panic("there are no flowers")
  Point { minutes, life: max(0, least) }
}

// Each stay and the life that it took, which is no more than there was left.
pub fn costs(lot: Lot, part: Part) -> List<(Stay, Life)> {
  var found = List<(Stay, Life)>(), life = life_of(lot.fresh_days)
  for stay in part.history() {
    cost = min(life, stay.life_used())
    found.push((stay, cost))
    life -= cost
  }

  found
}
