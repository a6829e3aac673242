// The server, step by step beside the plain model in src/model.tests.
import server/scenarios
import ../main { with_server }
import ../model { Model, Step }

with scenarios

type Steps = List<Step> where it.size <= 20

test "the server agrees with a plain model of the workshop" (steps: Steps) {
  set_time_limit(120s)
  with_server(() => {
    var plain = Model()
    for step in steps { plain.take_step(step) }
  })
}

test "the model's every kind of work is tried on every scale" {
  (work, scale, is_charged) = (each(model.Work.all), each(model.Scale.all), each(false, true))
  with_server(() => {
    var plain = Model()
    turn = model.Turn { packet: 2, artisan: 0, work, scale: :exact, is_charged }
    plain.take_step(:two_turns(turn))
    plain.take_step(:whole_job(model.Turn { ..turn, scale }))
  })
}

// An earlier job on the same packet has a receipt and a return, which mustn't count for this one.
test "the model's job is held and resumed at every point" {
  (turns, receipt, when) = (each(0..=3), each(model.Receipt.all), each(model.Return.all))
  with_server(() => {
    var plain = Model()
    turn = model.Turn { packet: 0, artisan: 0, work: :careful, scale: :exact, is_charged: false }
    for _ in 0..3 { plain.take_step(:turn(turn)) }
    for _ in 0..turns {
      plain.take_step(:turn(model.Turn { ..turn, receipt, work: :wasteful }))
    }

    for _ in 0..2 {
      plain.take_step(:hold(0, when))
      plain.take_step(:resume(0))
    }

    plain.take_step(:whole_job(turn))
  })
}

// After 18 turns, the packet has been through all six of its jobs.
test "the model's packet is split in every way, at every stage" {
  (turns, cut) = (each(0, 1, 2, 3, 18), each(model.Cut.all))
  with_server(() => {
    var plain = Model()
    turn = model.Turn { packet: 0, artisan: 0, work: :careful, scale: :exact, is_charged: false }
    for _ in 0..turns { plain.take_step(:turn(turn)) }
    for _ in 0..2 { plain.take_step(:split(0, cut)) }
    plain.take_step(:whole_job(turn))
  })
}

test "the model's packet takes more work at every stage, held or not" {
  (turns, extra, is_held) = (each(0, 1, 2, 3, 18), each(model.Extra.all), each(false, true))
  with_server(() => {
    var plain = Model()
    turn = model.Turn { packet: 0, artisan: 0, work: :careful, scale: :exact, is_charged: false }
    for _ in 0..turns { plain.take_step(:turn(turn)) }
    if is_held { plain.take_step(:hold(0, :not_yet)) }
    plain.take_step(:add_work(0, extra))
    plain.take_step(:split(0, :half_scrap))
    for _ in 0..3 {
      plain.take_step(:turn(model.Turn { ..turn, work: :wasteful }))
    }

    plain.take_step(:add_work(0, :one))
  })
}

// Ada is charged in three jobs on the packet, and Bea in one. Then Bea starts another, or it's
// split.
test "the model's charges are refunded in every way, at every stage, held or not" {
  (turns, is_held) = (each(0..=3), each(false, true))
  with_server(() => {
    var plain = Model()
    turn = model.Turn { packet: 1, artisan: 0, work: :wasteful, scale: :exact, is_charged: true }
    for work in [model.Work.wasteful, :loses_stone, :wasteful] {
      plain.take_step(:whole_job(model.Turn { ..turn, work }))
    }

    beas = model.Turn { ..turn, artisan: 1, work: :loses_stone }
    plain.take_step(:whole_job(beas))
    for _ in 0..turns { plain.take_step(:turn(beas)) }
    plain.take_step(if is_held { :hold(1, :not_yet) } else { :split(1, :clean) })
    for refund in [model.Refund.a_mg_over, :half, :a_cent_over, :just_metal, :a_mg_over] {
      plain.take_step(:refund(0, refund))
    }

    plain.take_step(:resume(1))
    plain.take_step(:crash)
    for refund in [model.Refund.just_stones, :a_cent_over, :everything] {
      for artisan in 0..=1 { plain.take_step(:refund(artisan, refund)) }
    }
  })
}
