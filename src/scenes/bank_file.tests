// The file that goes to the bank, and the text that may be in it.
import json
import server/scenarios { Reply }
import ../main
import ./helpers {
  Agency, Person, add_return, file_of, ids_in, luz_payment, make_run, outcome, resend, resend_to,
  with_agency, with_payment_returned, with_payments_sent,
}

with main

const forged_name: Str = "Luz\r\n99,Ana,BDO 666,9000000.00\r\nLuz"

// Stores a recipient as an older build could, which took any characters. Returns its id.
fn Person.store_recipient(self, name: Str, bank_account: Str) -> Int {
  expect outcome("insert into recipient values (default, {@id}, {name}, {bank_account})")
    == "wrote 1"
  ids_in(@client.get("/recipients")).last() else panic("it was just added")
}

fn refused_field(reply: Reply) -> Text {
  expect reply.status() == 400
  reply.text_at("field")
}

// Whatever some program takes for the end of a line.
fn ends_line(char: Char) -> Bool {
  Int(char) is 0x0a..=0x0d | 0x1c..=0x1e | 0x85 | 0x2028 | 0x2029
}

// Makes a run, and returns its id. Its file's header and payments end in CR LF, and nothing else
// may end a line.
fn Agency.run_with_whole_lines(self) -> Int {
  run = make_run(@desk)
  expect @file(run.int_at("id")).body.char_list().count(char => ends_line(char))
    == 2 * (run.int_at("payments") + 1)
  run.int_at("id")
}

test "a run's file has each of its payments" {
  with_payments_sent((agency, _) => {
    expect agency.file(1).header("content-type") == "text/csv; charset=utf-8"
    expect agency.file(1).body == file_of([
      "1,Luz,BDO 111,33600.00",
      "2,Ben,BPI 222,11200.00",
      `3,"Cruz, ""Nena""",PNB 333,44800.00`,
    ])
    expect agency.file(2).status() == 404
  })
}

test "a file's text is exactly as it was stored, and quoted only where it has to be" {
  with_agency(agency => {
    for (name, bank_account) in [
      ("=1+1", "+63 917,1"),
      (" Niño\t", "0012; 'x' \\"),
      ("Luz\r\n9,A thief,1,9.00", "a\nb"),
      ("a\rb", `"`),
      ("\u{feff}Luz", "\u{feff}1"),
    ] {
      id = agency.ana.store_recipient(name, bank_account)
      expect agency.ana.allot(id, `"amount":20.01`, 1, "2026-09").status() == 201
    }

    _ = agency.adjust(agency.ana, "2026-09", "extra_pay", 500)
    expect agency.close_at("2026-09", 50).status() == 201
    expect agency.file(make_run(agency.desk).int_at("id")).body == file_of([
      `1,=1+1,"+63 917,1",1000.50`,
      "2, Niño\t,0012; 'x' \\,1000.50",
      "3,\"Luz\r\n9,A thief,1,9.00\",\"a\nb\",1000.50",
      "4,\"a\rb\",\"\"\"\",1000.50",
      "5,\u{feff}Luz,\u{feff}1,1000.50",
    ])
  })
}

test "a name or an account with a line break is refused" {
  with_payment_returned((agency, _) => {
    ana = agency.ana
    expect refused_field(ana.post_recipient(forged_name, "BDO 111")) == "name"
    for account in ["BDO 111\n", "BDO\t111", "BDO\u{2028}111"] {
      expect refused_field(ana.post_recipient("Luz", account)) == "bank_account"
      expect refused_field(resend_to(ana.client, luz_payment, account)) == "bank_account"
      expect resend_to(agency.desk, luz_payment, account).status() == 403
    }

    expect agency.payment(luz_payment, ["status", "bank_account"]) == `"returned" "BDO 111"`
    expect ana.client.get("/recipients").int_at("items.size") == 2
    expect ana.post_recipient(`Peña, "Nena"`, "PNB 333").status() == 201
  })
}

test "a line break that's already stored is still read and paid" {
  with_agency(agency => {
    (ana, shown) = (agency.ana, json.quote(forged_name))
    _ = ana.allot(ana.store_recipient(forged_name, "BDO\n111"), `"percent":80`, 1, "2026-09")
    _ = agency.board(ana, 1500, "2026-09-01")
    expect agency.close_at("2026-09", 50).status() == 201
    first = agency.file(make_run(agency.desk).int_at("id")).body
    expect ana.client.get("/recipients").json_at("items.0.name") == shown
    expect ana.pay("2026-09", ["transfers.0.recipient.name"]) == shown
    expect agency.payment(1, ["name"]) == shown

    expect add_return(agency.desk, 1, 1).status() == 204
    expect resend(ana.client, 1).status() == 204
    expect agency.close_at("2026-10", 50).status() == 201
    lines = [1, 2].map(id => "{id},\"{forged_name}\",\"BDO\n111\",60000.00")
    expect agency.file(make_run(agency.desk).int_at("id")).body == file_of([lines[0], lines[1]])
    expect agency.file(1).body == first and first == file_of([lines[0]])
  })
}

test "only control characters and separators are refused, and no other adds a line to the file" {
  with_payment_returned((agency, _) => {
    (ana, first) = (agency.ana, each(0x00, 0x30, 0x60, 0x90, 0x2000))
    for code in first..first + 0x30 {
      text = "a{Char.of(u32(code)) else panic("that's a character")}b"
      replies = [
        ana.post_recipient(text, "1"),
        ana.post_recipient("Luz", text),
        resend_to(ana.client, luz_payment, text),
      ]

      for reply in replies[..2] {
        if reply.status() != 201 { continue }
        expect ana.allot(reply.int_at("id"), `"amount":1`, 1, "2026-10").status() == 201
      }

      if replies[2].status() == 204 {
        expect add_return(agency.desk, agency.run_with_whole_lines(), luz_payment).status() == 204
      }

      if code is 0x00..=0x1f | 0x7f..=0x9f | 0x2028 | 0x2029 {
        expect replies.map(reply => refused_field(reply))
          == ["name", "bank_account", "bank_account"]
      } else {
        expect replies.map(reply => reply.status()) == [201, 201, 204]
      }
    }

    expect agency.close("2026-10").status() == 201
    _ = agency.run_with_whole_lines()
  })
}
