// The goals that the player has met, which the browser remembers.
import icons { Icon }
import json { Json }
import storage
import widgets/toasts
import ./goals { Goal }
import ./lab

// It holds names, so that a goal can be removed without losing the others.
data Progress { goals: List<Text> = [] }
Progress is Json

live saved = storage.slot("progress", Progress {})

// These count even if the browser won't save them.
var met_this_visit = Set<Goal>()

fn is_done(goal: Goal) -> Bool {
  @met_this_visit.has(goal) or @saved.value.goals.has(goal.name)
}

fn done_count() -> Int { Goal.all.count(is_done) }

// It's called at each frame, since some goals are only met for a moment.
pub fn check() {
  for goal in Goal.all {
    if is_done(goal) or not goal.is_met(lab.station) { continue }
    @met_this_visit.add(goal)
    @saved.change(progress => progress.goals.push(goal.name))
    toasts.show(goals.lesson(goal), kind: :success, duration: 8s)
  }
}

pub view Goals() {
  live experiment = lab.station.experiment

  <section class="goals">
    <h2>"Try this" <small>"{done_count()} of {Goal.all.size} done"</small></h2>
    <ul>
      for goal in Goal.all if goal.experiment == @experiment {
        <li class.done={is_done(goal)}>
          if is_done(goal) {
            <Icon name={icons.circle_check}/><span class="sr-only">"Done: "</span>
          } else {
            <Icon name={icons.circle}/>
          }
          <span>{goal.text}</span>
        </li>
      }
    </ul>
  </section>
}
