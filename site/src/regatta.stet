// The race between the reader's course and the model's best steady angle.
import ./notebook
import ./plan
import ./rules/replay
import ./rules/rival
import ./rules/timetable

// However long a race is, it's shown in this many seconds.
const seconds_to_watch = 14.0

// This is none before the start.
pub var clock: F64? = none

pub live rival_legs = rival.legs_to(
  plan.drawn.mark,
  plan.drawn.current,
  notebook.model,
  races_hard: plan.drawn.rival_races_hard,
)

pub live rival_finish = timetable.finish(@rival_legs) else panic("Iracema can't reach the mark")
pub live rival_tacks = @rival_legs.count(leg => leg.turn == :tack)

// This is none if the reader's boat gets stuck.
pub live margin = plan.finish.map(mine => mine.compared_to(@rival_finish))

pub live pose = replay.pose_at(plan.legs, @clock else 0.0)
pub live rival_pose = replay.pose_at(@rival_legs, @clock else 0.0)

live last_second = F64(replay.last_second(plan.legs, @rival_finish))
pub live is_over = @clock == @last_second
pub live is_running = @clock is not none and not @is_over

pub fn start() { @clock = 0.0 }

pub fn call_off() { @clock = none }

pub fn skip_to_finish() { set_clock(@last_second) }

fn set_clock(time: F64) { @clock = min(time, @last_second) }

task run_clock {
  run while @is_running

  var last_frame = await Window.next_frame()
  loop {
    now = await Window.next_frame()
    time = @clock else return

    // A hidden tab gets no frames, and the race shouldn't jump when it comes back.
    watched = min(now - last_frame, 250.0) / 1000.0
    set_clock(time + watched * @last_second / seconds_to_watch)
    last_frame = now
  }
}

// A result belongs to the course that was raced, so any change to that calls the race off.
task call_off_on_change {
  restart on plan.drawn

  call_off()
}
