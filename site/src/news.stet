// Notices what has just happened in a descent, so that the page can say so.
import ./descent { Descent }

pub type News = counted(Text) | flushed(Text) | kicked | caught | clipped

// What happened in the latest tick. `log_size` and `was_airborne` are from just before it.
pub fn latest(descent: Descent, log_size: Size, was_airborne: Bool) -> List<News> {
  var news = List<News>()
  if descent.climber.is_airborne() and not was_airborne { news.push(:kicked) }
  for change in descent.rope.log[log_size..] {
    match change {
      :made(bend) | :undone(bend) if bend.hold is :anchor(_) => news.push(:clipped)
      :made(_) => news.push(:caught)
      :undone(_) => {}
    }
  }

  for watch in descent.watches {
    if watch.counted_at == descent.ticks {
      news.push(:counted("{watch.nest.name}: {watch.nest.brood.words()}."))
    }

    if watch.flush is some(flush) and flush.tick == descent.ticks {
      who = match flush.culprit {
        :climber => "You"
        :rope => "Your rope"
      }

      news.push(:flushed("{who} flushed the bird at {watch.nest.name}."))
    }
  }

  news
}
