// Runs of many kinds of step, with the server compared with a plain model after each.
import random
import server/scenarios
import /src/main { with_server }
import ./helpers/twins { Step, likely_steps, open_twins }

with scenarios

type Steps = List<Step> where it.size <= 60

test "the server agrees with a plain model of the office" (steps: Steps) {
  set_time_limit(5m)
  with_server(() => {
    var twins = open_twins()
    for step in steps {
      twins.take_step(step)
      twins.compare_reports()
    }
  })
}

// Generated lists are mostly too short for one change to meet another.
test "the server agrees with the model over a long run, which reaches every answer" {
  set_time_limit(5m)
  var rng = random.new(1)
  with_server(() => {
    var twins = open_twins()
    for _ in 0..3000 {
      for step in likely_steps(edit rng) {
        twins.take_step(step)
        twins.compare_reports()
      }
    }

    reasons = "way_out allowed no_escort pass_expired pass_canceled dismissed unknown_badge"
    codes = "not_a_host same_host not_offered not_with_guest badge_in_use checked_out still_inside"
    more_codes = "no_way_out already_open still_missing not_checked_out"
    for answer in "{reasons} {codes} {more_codes} 401 403 404 409".words() {
      expect twins.answers.has(answer)
    }

    twins.take_step(:close(:reception, is_forced: true))
    logged = twins.office.rita.get("/evacuations")
    expect twins.model.fire_log.reversed()
      == List.filled_by(logged.int_at("evacuations.size"), at => {
        (logged.int_at("evacuations.{at}.missing"), logged.int_at("evacuations.{at}.safe"))
      })
  })
}
