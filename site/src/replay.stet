// The replay of a mended cliff's history: where it has got to, and whether it's playing.
import ./device { prefers_stillness }
import ./game
import ./history/script { cue_at, running_time }

pub var seconds = 0.0
pub var is_playing = false

pub live length = running_time(game.cliff.faults.size)
pub live cue = cue_at(game.cliff.faults.size, @seconds)

// Someone who has asked for less motion gets the last frame, and can play the rest if they like.
task cue_up {
  restart on game.play.is_solved()

  @is_playing = game.play.is_solved() and not prefers_stillness()
  @seconds = if game.play.is_solved() and prefers_stillness() { @length } else { 0.0 }
}

pub fn advance(elapsed: F64) {
  if not @is_playing { return }
  @seconds = min(@seconds + elapsed, @length)
  @is_playing = @seconds < @length
}

pub fn play_or_pause() {
  if @seconds >= @length { @seconds = 0.0 }
  @is_playing = not @is_playing
}

pub fn pause() { @is_playing = false }

pub fn wind_to(percent: F64) {
  @seconds = @length * (percent / 100.0)
  @is_playing = false
}
