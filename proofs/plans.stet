// Lemmas about plans.

part of henhouse

proof fn order_rules_out_repeats(map: RegisterMap, requests: [Request]) {
  require map.is_sound(), are_in_order(map.readings, requests)
  require every request in requests {
    every reading in request.readings { lists(map.readings, reading) }
  }

  claim repeats_no_name(requests)

  prove every earlier in map.readings {
    every later in map.readings {
      if comes_before(map.readings, earlier, later) { earlier.name != later.name }
    }
  }

  prove every request in requests {
    every b in 0..request.readings.size {
      every a in 0..b { request.readings[a].name != request.readings[b].name }
    }
  }

  prove every j in 0..requests.size {
    every i in 0..j {
      every earlier in requests[i].readings {
        every later in requests[j].readings { earlier.name != later.name }
      }
    }
  }
}
