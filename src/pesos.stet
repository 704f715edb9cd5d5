// Turns a payslip's lines into one transfer for each recipient who's paid.
import ./money { Dollars, Rate, is_nearest }
import ./payslip { Allotment, Line, Recipient, Transfer }

// A recipient's dollars are added up before they're converted, so their pesos are rounded once.
pub fn to_transfers(allotments: [Allotment], lines: [Line], rate: Rate) -> List<Transfer> {
  require every line in lines { line.paid >= 0 }
  claim result.sum(transfer => transfer.usd.units) == lines.sum(line => line.paid.units)
  claim every transfer in result {
    transfer.usd.units == paid_to_recipient(lines, transfer.recipient.id)
  }

  claim every transfer in result {
    is_nearest(transfer.php.units, transfer.usd.units * rate.units, 10_000)
  }

  claim every i in 0..result.size {
    every j in 0..i { result[i].recipient.id != result[j].recipient.id }
  }

  // Whoever is paid has a transfer, and it's to a name and an account that the seafarer gave.
  claim every line in lines {
    if line.paid > 0 {
      any transfer in result { transfer.recipient.id == line.recipient_id }
    }
  }

  claim every transfer in result {
    transfer.usd > 0 and any allotment in allotments { transfer.recipient == allotment.recipient }
  }

  var transfers = List<Transfer>()
  for line in lines {
    if line.paid == 0 { continue }

    match transfers.find_where(transfer => transfer.recipient.id == line.recipient_id) {
      some(i) =>
        transfers[i] = transfer_of(transfers[i].recipient, transfers[i].usd + line.paid, rate)
      none => {
        named = allotments.first_where(allotment => allotment.recipient.id == line.recipient_id)
          else panic("each line comes from an allotment")
        transfers.push(transfer_of(named.recipient, line.paid, rate))
      }
    }
  }

  transfers
}

fn transfer_of(recipient: Recipient, usd: Dollars, rate: Rate) -> Transfer {
  Transfer { recipient, usd, php: money.to_pesos(usd, rate) }
}

spec fn paid_to_recipient(lines: [Line], recipient_id: Int) -> Int {
  lines.sum(line => if line.recipient_id == recipient_id { line.paid.units } else { 0 })
}
