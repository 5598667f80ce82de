// A small calculator that summarizes the numbers on its command line.

import careful_sums { Problem, Summary }

data Unreadable { word: Text }

Unreadable is Shown {
  fn text(self) -> Text { "{@word} can't be read as a number" }
}

fn parse(word: Str) -> F64 {
  word.to_float() else word.to_inf_or_nan() else fail Unreadable { word }
}

// One answer may be missing while the others are fine, so each is caught by itself.
fn shown(answer: fn() -> F64 fails Problem) -> Text {
  "{answer()}" catch problem { "none, since {problem}" }
}

fn report(summary: Summary) -> Text {
  """
    count                          {summary.count}
    total                          {shown(() => summary.total())}
    mean                           {shown(() => summary.mean())}
    population variance            {shown(() => summary.population_variance())}
    sample variance                {shown(() => summary.sample_variance())}
    population standard deviation  {shown(() => summary.population_standard_deviation())}
    sample standard deviation      {shown(() => summary.sample_standard_deviation())}
    """
}

fn main() {
  numbers = Env.args().map(word => parse(word))
  Console.print(report(careful_sums.summarize(numbers)))
}
