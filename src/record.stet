// What has really happened on site so far.
import time { Date }

pub data Record {
  today: Date,  // the first day that's still to be planned
}
