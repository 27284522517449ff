// The caller of a device's routes, which share one rate limit.
import server/http { SignedIn }
import server/rate
import server/verbs

// A check-in or a collection can add to the history, so this keeps a faulty device from filling the
// database.
const check_in_rate = rate.Rate { name: "check_ins", n: 600, per: 1h, burst: 600 }

// A caller who is within that rate.
pub check CallingDevice { pub readonly by: SignedIn<Text> }

pub CallingDevice is verbs.Caller<Text> {
  checks = ["rate"]

  fn enter(by: SignedIn<Text>, _request: http.Request) { rate.enforce(check_in_rate, by.id) }

  fn admit(take by: SignedIn<Text>, _given: (), edit _tx: verbs.NoDatabase) -> CallingDevice {
    CallingDevice { by }
  }
}
