// Makes up exceptions that overlap, and that fit some of a conversation's messages.
import random { Rng }
import ./limits { Conditions, Exception, Limit }
import ./protocol { Kind }

// No bound is near a value that analysis.tests sends.
const bit_lengths: List<Limit?> = [none, Limit {}, Limit { max: 101 }, Limit { min: 96, max: 104 }]
const pauses: List<Limit?> = [none, Limit {}, Limit { max: 25 }, Limit { max: 1000 }]

const replies: List<Limit?> = [
  none,
  Limit {},
  Limit { max: 500 },
  Limit { min: 20, max: 3000 },
  Limit { min: 600 },
]

pub fn exceptions(seed: u32) -> List<Exception> {
  var rng = random.new(seed), drawn = List<Exception>()
  count = rng.between(1, 5)
  while drawn.size < count {
    (bit_length, pause, reply) =
      (rng.below(bit_lengths.size), rng.below(pauses.size), rng.below(replies.size))
    if bit_length + pause + reply == 0 { continue }
    drawn.push(Exception {
      name: "{drawn.size}",
      when: conditions(edit rng),
      bit_length_percent: bit_lengths[bit_length],
      pause_ms: pauses[pause],
      reply_delay_ms: replies[reply],
    })
  }

  drawn
}

fn conditions(edit rng: Rng) -> Conditions {
  kinds = List.filled_by(rng.between(1, 8), _ => Kind.all[rng.below(Kind.all.size)])
  min_baud = 300 << rng.below(4)
  (max_baud, quick) = (min_baud << rng.below(4), rng.chance(0.5))
  match rng.below(6) {
    0 => Conditions { kinds }
    1 => Conditions { min_baud }
    2 => Conditions { max_baud }
    3 => Conditions { quick }
    4 => Conditions { kinds, quick }
    else => Conditions { kinds, min_baud, max_baud, quick }
  }
}
