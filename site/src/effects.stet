// The dust, tremors and sounds that answer what happens. None of them changes the game.
import ./device { prefers_stillness }
import ./game
import ./history/film { footfalls_at, is_quaking }
import ./paint/dust { Puff }
import ./replay
import ./sound
import ./workshop
import ./world/vector { Vector }

const puff_seconds = 0.9

pub var puffs: List<Puff> = []

// How many seconds the ground has left to shake.
var tremor = 0.0

pub live shake = Vector { x: (@tremor * 70.0).sin(), y: (@tremor * 53.0).sin() } * (@tremor * 8.0)

pub fn advance(seconds: F64) {
  if @tremor > 0.0 { @tremor = max(@tremor - seconds, 0.0) }
  if @puffs.is_empty() { return }
  for edit puff in @puffs { puff.age += seconds / puff_seconds }
  @puffs.retain(puff => puff.age < 1.0)
}

fn puff_from(crack: Int, is_gold: Bool = false) {
  if not prefers_stillness() {
    @puffs.push(Puff { crack, seed: Random.below(1000), is_gold })
  }
}

fn tremble(seconds: F64) {
  if not prefers_stillness() { @tremor = seconds }
}

live held_steps = game.play.grip?.steps() else 0

task grind {
  restart on @held_steps

  grip = game.play.grip else return
  sound.clunk()
  puff_from(grip.crack)
}

task answer_news {
  restart on game.play.news

  match game.play.news {
    :mended(crack) => {
      if game.play.is_solved() { sound.fanfare() } else { sound.chime() }
      puff_from(crack, is_gold: true)
    }
    :refused(crack) if not game.play.is_mended(crack) => {
      sound.refuse()
      tremble(0.35)
    }
    else => return
  }
}

task grind_in_workshop {
  restart on workshop.bench.grip?.steps()

  grip = workshop.bench.grip else return
  sound.clunk()
  puff_from(grip.crack)
}

task answer_workshop_news {
  restart on workshop.bench.news

  match workshop.bench.news {
    :quaked(crack) => {
      sound.rumble()
      tremble(0.6)
      puff_from(crack)
    }
    :refused(_) | :none_found => sound.refuse()
    else => return
  }
}

task quake {
  run while replay.is_playing and is_quaking(replay.cue)

  :quake(crack) = replay.cue.act else return
  sound.rumble()
  tremble(0.9)
  loop {
    puff_from(crack)
    await sleep(200ms)
  }
}

live footfalls = footfalls_at(game.mountain.site, replay.cue)

task tread {
  restart on @footfalls

  if replay.is_playing and @footfalls is not none { sound.footfall() }
}
