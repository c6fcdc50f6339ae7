// Scenes of list queries, and of walks from one page to the next.
import u128 { U128 }
import server/scenarios { checkpoint, stored_rows }
import /src/drives { Lifetime }
import /src/listing { Page, Row }
import /src/model { bookmark_of }
import /src/samples {
  exact, list_query_bytes, morning, query_bytes, reading, report_bytes, with_byte,
}
import ./sample_drives { report_four_drives, report_many_drives }
import ./steps { ask_page, outline, report, send, with_server }

with scenarios

// The serials that follow this page, in a walk by bytes written with one row to a page.
fn rest_of_walk(take page: Page) -> List<Text> {
  var serials = List<Text>()
  while page.has_more {
    last = bookmark_of(page.rows[0], :bytes)
    page = ask_page(1, last.serial, last.total, 143)
    serials.push(page.rows[0].serial)
  }

  serials
}

test "with no drives, a page is empty in every order" {
  with_server(() => {
    for order in 0..4 {
      expect send("operator", list_query_bytes(u8(order))).size == 56
      expect ask_page(u8(order)) == Page { drive_count: 0, has_more: false, rows: [] }
    }

    expect stored_rows("drives").is_empty()
  })
}

test "drives are listed by serial, or by a total with ties by serial, and nothing is changed" {
  with_server(() => {
    report_four_drives()
    before = stored_rows()
    for order, serials in ["A AA B a", "B a AA A", "A AA B a", "a B A AA"] {
      page = ask_page(u8(order))
      expect outline(page) == serials and page.drive_count == 4
      expect send("operator", list_query_bytes(u8(order))).size == 404
    }

    lifetime = Lifetime { bytes_written: 5300, erase_cycles: 13, reallocated_blocks: 3 }
    expect ask_page(1).rows[0] == Row {
      serial: "B",
      epoch_count: 2,
      is_shut_out: false,
      sequence: 2,
      lifetime,
      last_report: 1_799_305_200,
    }

    expect stored_rows() == before
  })
}

test "a page has the rows that fit, from just after its bookmark" {
  with_server(() => {
    report_four_drives()
    for size in [143, 229] {
      expect send("operator", list_query_bytes(1, size: size)).size == 143
      expect outline(ask_page(1, size: size)) == "B ..."
    }

    expect outline(ask_page(1, "B", U128 { low: 5300 }, 230)) == "a AA ..."
    expect outline(ask_page(1, "a", U128 { low: 5300 }, 230)) == "AA A"
    expect outline(ask_page(1, "ZZ", U128 { low: 5250 })) == "AA A"
    expect ask_page(1, "A", U128 { low: 100 }) == Page { drive_count: 4, has_more: false, rows: [] }
    expect outline(ask_page(1, "A", u128.max_value)) == "B a AA A"
    expect outline(ask_page(0, "AB")) == "B a"
  })
}

test "a list reply has as many rows of 87 bytes as fit, and a query too small for one gets none" {
  with_server(() => {
    _ = report_many_drives()
    for (asked, sent) in [(229, 143), (230, 230), (1400, 1361)] {
      expect send("operator", list_query_bytes(1, size: asked)).size == sent
    }

    expect ask_page(1).rows.size == 15

    since = checkpoint()
    expect send("operator", list_query_bytes(1, size: 142), 5s).is_empty()
    expect since.was_logged(`rejected a datagram reason="wrong_size"`)
  })
}

test "a walk lists no drive twice when totals rise, and misses only one that passed it" {
  with_server(() => {
    report_four_drives()
    first = ask_page(1, size: 143)
    expect outline(first) == "B ..."
    report("B", [exact(1, 3, 400, 1, 0)], at: morning)
    report("A", [exact(1, 5, 9000, 50, 0)], at: morning)
    expect rest_of_walk(first) == ["a", "AA"]

    again = ask_page(1, size: 143)
    expect outline(again) == "A ..." and rest_of_walk(again) == ["B", "a", "AA"]
  })
}

test "a malformed list query gets no reply and is logged, and only a list query may lack a serial" {
  with_server(() => {
    report_four_drives()
    malformed: List<(List<u8>, Text)> = [
      (list_query_bytes(1, size: 142), "wrong_size"),
      (list_query_bytes(4), "unknown_order"),
      (list_query_bytes(0, "A", U128 { low: 1 }), "bad_bookmark"),
      (list_query_bytes(1, "", U128 { low: 1 }), "bad_bookmark"),
      (with_byte(list_query_bytes(1), 1399, 1), "bad_padding"),
      (send("operator", list_query_bytes(1)), "bad_serial"),
      (send("operator", list_query_bytes(0, "A")), "unknown_kind"),
      (report_bytes("", reading(1, 1, 1)), "bad_serial"),
      (query_bytes(""), "bad_serial"),
    ]
    for (bytes, reason) in malformed {
      since = checkpoint()
      expect send("stranger", bytes, 5s).is_empty()
      expect since.was_logged("rejected a datagram reason=\"{reason}\"")
    }
  })
}
