// Harms that must never happen, each tried through the library's public calls. A `pub fn` in these
// parts returns whether its harm was avoided, and its claim says that it always is.
part harms/gas, harms/repairs, harms/refills, harms/shutdowns, harms/periods

import time
import ./circuits { Circuit, Standing }
import ./events { Event, Test }
import ./policy { Policy }
import ./units { Date, Grams }
