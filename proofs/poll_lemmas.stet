// Lemmas about plans to poll.

part of henhouse

// A map's names all differ, so no reading comes before another of the same name.
proof fn order_rules_out_repeats(map: RegisterMap, requests: [Request]) {
  require map.is_sound(), are_in_order(map.readings, requests)
  require every request in requests {
    every reading in request.readings { lists(map.readings, reading) }
  }

  claim repeats_no_name(requests)
}

proof fn needs_a_query_each(map: RegisterMap, requests: [Request], rival: [Query]) {
  require none_can_share(map, requests), map.is_sound()
  require every query in rival { is_safe(map, query) }
  require every request in requests {
    any query in rival { holds(query, request.readings[0]) }
  }

  claim requests.size <= rival.size

  // No query holds the first readings of two requests, so each request maps to its own query.
  prove every j in 0..requests.size {
    every i in 0..j {
      every query in rival {
        not (holds(query, requests[i].readings[0]) and holds(query, requests[j].readings[0]))
      }
    }
  }

  pigeonhole_in_range(requests, request => first_holder(rival, request), 0, rival.size)
}

spec fn first_holder(rival: [Query], request: Request) -> Int {
  reading = request.readings.first() else return -1
  rival.find_where(query => holds(query, reading)) else -1
}
