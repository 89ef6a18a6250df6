import ../rules/outcome { in_seconds, stars }
import ../rules/records { Record }
import ./rating { Rating }

// A record, as the menu shows it.
pub view Best(record: Record, riders: Int) {
  <Rating stars={stars(record.home, riders)}/>
  " "
  <small>"{record.home} of {riders}"</small>
  if record.ticks is some(ticks) { " " <small>"in {in_seconds(ticks)}"</small> }
}
