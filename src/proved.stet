// Harms that must never happen, each tried through the library's public calls. Most of those to one
// circuit have to edit it, which a lemma can't. So each is a function that returns whether the harm
// was avoided, and claims that it always is. Those to a firm, in harms/fleet, are lemmas.
part harms/gas, harms/repairs, harms/refills, harms/shutdowns, harms/periods, harms/fleet

import time
import ./circuits { Circuit, Standing }
import ./events { Event, Test }
import ./fleet { Entry, Equipment, Firm, order_of, pick, replay, survey, unlogged }
import ./policy { Policy }
import ./units { Date, Grams }
