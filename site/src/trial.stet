// What has come of the last launch, if it was the player's.
import ./flight { Flight, Launch }
import ./reading { Reading }

pub type Trial = absent | running | spoiled | untimed | finished(Reading)

pub fn Trial.of(launch: Launch) -> Trial {
  if launch.is_trial { :running } else { :absent }
}

// A trial that has ended keeps its result.
pub fn Trial.spoil(edit self) {
  if self is :running { self = :spoiled }
}

// A trial ends when its launch's course does.
pub fn Trial.follow(edit self, flight: Flight) {
  if self is :running and flight is :launched(launched) and launched.course.is_over() {
    self = if Reading.of(launched.course) is some(reading) { :finished(reading) } else { :untimed }
  }
}
