// Notices what has just happened in a descent, so that the page can say so.
import ./climber { Controls }
import ./descent { Descent }

pub type News = counted(Text) | flushed(Text) | kicked | caught | clipped

// Advances a descent by one tick, and tells what happened in it.
pub fn play_tick(edit descent: Descent, controls: Controls) -> List<News> {
  (log_size, was_airborne) = (descent.rope.log.size, descent.climber.is_airborne())
  descent.advance(controls)

  var news = List<News>()
  if descent.climber.is_airborne() and not was_airborne { news.push(:kicked) }
  for change in descent.rope.log[log_size..] {
    match change {
      :made(bend) | :undone(bend) if bend.hold is :anchor(_) => news.push(:clipped)
      :made(_) => news.push(:caught)
      :undone(_) => {}
    }
  }

  for watch in descent.watches {
    if watch.counted_at == descent.ticks {
      news.push(:counted("{watch.nest.name}: {watch.nest.brood.words()}."))
    }

    if watch.flush is some(flush) and flush.tick == descent.ticks {
      who = match flush.culprit {
        :climber => "You"
        :rope => "Your rope"
      }

      news.push(:flushed("{who} flushed the bird at {watch.nest.name}."))
    }
  }

  news
}
