// Made-up requests, whose replies are compared with the plain model's.
import server/scenarios
import ../callers { Mix, Run, known_seeds }
import ../main { with_options }
import ./client { ask }

fn compare_with_model(run: Run) {
  with_options(run.options, () => {
    for exchange in run.exchanges {
      reply = ask(exchange.request)
      brief = if reply.words().list() is ["error", code, ..] { "error {code}" } else { reply }
      expect (exchange.request, brief) == (exchange.request, exchange.reply)
    }
  })
}

test "every reply agrees with a plain model of the mount" (seed: u64) with scenarios {
  compare_with_model(Run.new(each(Mix.all), seed))
}

test "every reply agrees with the model in runs that are known to reach the rare cases"
    with scenarios {
  compare_with_model(Run.new(each(Mix.all), u64(each(0..known_seeds))))
}
