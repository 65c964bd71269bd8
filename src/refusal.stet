// Why two runs that could be read can't be compared.

// `sum_too_large` names the worker whose pay took a sum beyond its limit.
pub type Refusal = rate_too_high(worker: Text) | sum_too_large(worker: Text)

// The user is told the same of both, since it takes absurd rates to make such a sum.
Refusal is Shown {
  fn text(self) -> Text {
    match self {
      :rate_too_high(worker) | :sum_too_large(worker) =>
        "worker {worker} has an hourly rate that's too high to be real"
    }
  }
}

expect "{Refusal.sum_too_large("w1")}" == "worker w1 has an hourly rate that's too high to be real"
