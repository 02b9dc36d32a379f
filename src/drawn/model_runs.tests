// Takes drawn steps on both the real server and the model, and compares them after each one.
import server/scenarios
import ../catch_up { Report }
import ../helpers/edits { give_to }
import ../helpers/reports { report_for, set_choice, set_switch }
import ../main { play }
import ../outline
import ../people { invited }
import ./model { Model, OwnStep }
import ./on_server { make_edit, project_for, set_up }
import ./project { trail_in }
import ./steps { Step, Steps, assigning_run, busy_run, restless_run, restoring_run, shared_run }

with scenarios

test "the server matches the model through generated steps" (steps: Steps) {
  set_time_limit(5m)
  compare_over(steps)
}

// Generated lists start out simple, and a quick run of them seldom has an edit race a catch-up.
test "the server matches the model through a long, busy run" {
  set_time_limit(5m)
  compare_over(busy_run(each(1..=8)))
}

test "the server matches the model through many moves that are marked one at a time" {
  set_time_limit(5m)
  compare_over(restless_run(each(1..=8)))
}

test "the server matches the model through tasks that change hands, mostly out of sight" {
  set_time_limit(5m)
  compare_over(assigning_run(each(1..=16)))
}

test "the server matches the model when the reader makes some of the edits" {
  set_time_limit(5m)
  compare_over(shared_run(each(1..=24)))
}

test "the server matches the model when the reader restores what a colleague has deleted" {
  set_time_limit(5m)
  compare_over(restoring_run(each(1..=8)))
}

fn compare_over(steps: [Step]) {
  play(() => {
    (ann, ann_id) = invited("ann", :editor)
    (ids, (bo, bo_id)) = (set_up(ann), invited("bo", :editor))
    var now = project_for(bo), reports: List<Report> = [report_for(bo)]
    unborn = bo.send(Server.outline.details(ids[8])).snapshot
    var model = Model {
      reader: bo_id,
      screens: [now],
      first: Map.of([unborn], it => (it.id, it.item)),
    }

    var settled = List<Text>(), is_own = false
    for step in steps {
      by = if is_own { bo } else { ann }
      match step {
        :edit_as(is_reader) => {
          is_own = is_reader
          continue
        }
        :choose(i, choice) if i == 0 or now.has(ids[i]) => {
          set_choice(bo, ids[i], choice)
          if choice is some(made) {
            model.chosen[ids[i]] = made
          } else {
            _ = model.chosen.swap_remove(ids[i])
          }
        }
        :set_switch(is_on) => {
          set_switch(bo, is_on)
          model.is_on = is_on
        }
        :assign(i, holder) if now.get(ids[i])?.kind is some(:task(_)) => match holder {
          :nobody => give_to(by, ids[i], none)
          :reader => give_to(by, ids[i], bo_id)
          :colleague => give_to(by, ids[i], ann_id)
        }
        :mark(screens_ago, pick) => {
          screen = max(0, reports.size - 1 - screens_ago)
          shown = reports[screen].entries.map(it => it.id).filter(id => pick.has(ids, id))
          bo.send(Server.catch_up.mark_seen(reports[screen].revision, shown))
          latest = reports[reports.size - 1]
          model.check_nothing_hidden(reports[screen], shown, latest, report_for(bo))
          if reports[screen] == latest { settled += model.passengers(latest, shown, ids) }
          model.mark(screen, shown, ids)
        }
        // Some edits are mistakes, such as moving a folder into itself.
        else => make_edit(by, model.screens[0], now, ids, step) catch refusal {
          expect refusal.kind is :invalid
        }
      }

      earlier = replace(edit now, project_for(bo))
      report = report_for(bo)

      // What a marked move carried neither enters nor leaves until it's moved again.
      settled.retain(id => trail_in(now, id) == trail_in(earlier, id))
      expect not report.entries.any(it => settled.has(it.id) and it.effect is :entered | :left)

      if is_own and step.subject() is some(i) and now.get(ids[i]) != earlier.get(ids[i]) {
        model.own_steps.push(OwnStep {
          id: ids[i],
          screen: model.screens.size,
          caught_up: model.caught_up,
        })
      }

      model.screens.push(now)
      model.check(ids, report)
      reports.push(report)
    }
  })
}
