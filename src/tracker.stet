// The firmware of an ocean tracker, to run on the simulated bench. It takes a fix every 30 seconds,
// sends its position by satellite every two minutes, and asks for messages every four.
import random { Rng }
import ./bench { Bench, second }
import ./lines { Positive }

// Passes on each second's part of the samples and of the trace.
pub fn record<E>(seconds: Int, rate_hz: Positive, seed: u32, write: fn([u8], [u8]) fails E) {
  var board = Bench(rate_hz, random.stream(seed, 0)), chance = random.stream(seed, 1)
  for count in 0..seconds {
    run_second(edit board, count, edit chance)
    (samples, trace) = board.drain_output()
    write(samples, trace)
  }
}

fn run_second(edit board: Bench, count: Int, edit chance: Rng) {
  start = count * second
  board.wake("tick", (edit cpu) => {
    cpu.call("read_sensors", 2000)

    // The instrument misses a pulse now and then.
    cpu.mark(count, is_seen: chance.below(50) > 0)
  })

  board.run_until(start + 100_000)
  match count % 30 {
    5 => board.wake("fix_timer", (edit cpu) => {
      cpu.call_with("take_fix", 500, (edit inner) => inner.switch_on(:gps))
    })
    8 => board.wake("gps_ready", save_fix)
    else => {}
  }

  // The request for messages comes during a report's tail, so the two share part of it.
  board.run_until(start + 300_000)
  match count % 240 {
    10 | 130 => use_modem(edit board, "report_timer", "send_position")
    16 => use_modem(edit board, "mail_timer", "check_messages")
    12 | 17 | 132 => board.wake("modem_done", (edit cpu) => {
      cpu.call_with("modem_interrupt", 1000, (edit inner) => inner.switch_off(:modem))
    })
    else => {}
  }

  board.run_until(start + 500_000)
  if chance.below(20) == 0 {
    board.wake("button", (edit cpu) => cpu.call("draw_screen", 150_000))
  }

  // Every ten minutes, the instrument falls behind and loses some samples.
  if count % 600 == 400 { board.drop_samples(50_000) }
  board.run_until(start + second)
}

fn save_fix(edit board: Bench) {
  board.call_with("parse_fix", 8000, (edit cpu) => cpu.switch_off(:gps))
  board.call_with("log_position", 1000, (edit cpu) => {
    cpu.switch_on(:flash)
    cpu.call("wait_for_flash", 20_000)
    cpu.switch_off(:flash)
  })
}

fn use_modem(edit board: Bench, cause: Str, routine: Str) {
  board.wake(cause, (edit cpu) => {
    cpu.call_with(routine, 1000, (edit inner) => {
      inner.call("encrypt", 12_000)
      inner.switch_on(:modem)
    })
  })
}
