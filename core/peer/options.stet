// The options that a learner applies to all its peers.

part of peer

pub type Wait = Seconds where it > 0s

pub data Options {
  // How long new blame waits for its retest.
  first_wait: Wait = 10m,

  // The wait doubles each time that a retest confirms the blame, until it reaches this. It never
  // shrinks, so a first wait that's longer than this stays as it is.
  longest_wait: Wait = 24h,

  // How long a search waits for a step's report, before it gives the step to one more caller.
  report_timeout: Wait = 10s,

  // How many more times a suspect has to fail, once it's found. Each one costs two attempts, and
  // makes it less likely that chance failures get a feature blamed.
  confirmations: Confirmations = 2,
}

fn Options.doubled(self, wait: Wait) -> Wait { max(wait, min(wait * 2, @longest_wait)) }

fn Options.fitted(self, wait: Wait) -> Wait { max(@first_wait, min(wait, @longest_wait)) }
