// Warnings that a sender can cause at will. They're rate limited, so a flood can't fill the log.
import logging
import rate_limit

const pace = rate_limit.BucketLimit { n: 10, per: 1s, burst: 100 }

pub type Warnings { allowance: rate_limit.Bucket, left_out: Int = 0 }

pub fn Warnings.new() -> Warnings {
  Warnings { allowance: rate_limit.Bucket.full(pace, Clock.monotonic()) }
}

// The first line after a gap says how many were left out.
pub fn Warnings.log(edit self, message: LogLine, fields: [(LogLine, LogLine)]) {
  if @allowance.try_take(pace, Clock.monotonic()) is :wait(_) {
    @left_out += 1
    return
  }

  if @left_out == 0 {
    logging.warn(message, fields)
  } else {
    logging.log(:warn, message, fields, numbers: [("left_out", @left_out)])
    @left_out = 0
  }
}
