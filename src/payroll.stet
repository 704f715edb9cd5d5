// Finds who has pay in a month that isn't closed, and works out their payslips from the tables.
import sql { Row }
import time { YearMonth }
import server/db { Tx }
import ./access { Viewer }
import ./contracts
import ./division { Priority }
import ./money { Amount, Percent, Rate }
import ./payslip { Adjustment, Allotment, Facts, Payslip, Recipient, Share }

pub data Payee { seafarer_id: Int }
pub Payee is Row

// Those who were aboard, or have an adjustment, at some time from `first` to `last`.
pub fn payees(viewer: Viewer, first: YearMonth, last: YearMonth) -> sql.Rows<Payee> {
  """
    select seafarer_id from {contracts_aboard(viewer, first, last)}
    union
    select seafarer_id from {access.visible_adjustments(viewer)}
    where month between {first} and {last}
    """
}

fn contracts_aboard(
  viewer: Viewer,
  first: YearMonth,
  last: YearMonth,
) -> sql.Rows<access.Contracts> {
  access.visible_contracts(viewer)
    .where("joined_on <= {last.last_day()} and (left_on is null or left_on >= {first.first_day()})")
}

data AdjustmentRow is Row { seafarer_id: Int, adjustment: Adjustment }

data AllotmentRow is Row {
  id: Int,
  seafarer_id: Int,
  recipient_id: Int,
  name: Text,
  bank_account: Text,
  amount: Amount?,
  percent: Percent?,
  priority: Priority,
}

fn AllotmentRow.allotment(self) -> Allotment {
  share: Share = match @amount {
    some(amount) => :fixed(amount)
    none => :percent(@percent else panic("a constraint requires an amount or a percent"))
  }

  recipient = Recipient { id: @recipient_id, name: @name, bank_account: @bank_account }
  Allotment { id: @id, recipient, priority: @priority, share }
}

// Returns a payslip for each of `batch`, in the same order.
pub fn work_out(
  viewer: Viewer,
  edit tx: Tx,
  batch: [Payee],
  month: YearMonth,
  rate: Rate,
) -> List<Payslip> {
  ids = batch.map(payee => payee.seafarer_id)
  var facts = Map.of(ids, id => (id, Facts { seafarer_id: id }))

  aboard = contracts_aboard(viewer, month, month).where("seafarer_id = any({ids})")
  for contract in contracts.load(edit tx, aboard) {
    facts[contract.seafarer_id].contracts.push(contract.service())
  }

  adjustments = tx.all<AdjustmentRow>("""
    select * from {access.visible_adjustments(viewer)}
    where seafarer_id = any({ids}) and month = {month} order by id
    """)
  for found in adjustments { facts[found.seafarer_id].adjustments.push(found.adjustment) }

  allotments = tx.all<AllotmentRow>("""
    select allotment.*, recipient.name, recipient.bank_account
    from {access.visible_allotments(viewer)}
    join {access.visible_recipients(viewer)} on recipient.id = allotment.recipient_id
    where allotment.seafarer_id = any({ids})
      and first_month <= {month} and (last_month is null or last_month >= {month})
    order by allotment.id
    """)
  for found in allotments { facts[found.seafarer_id].allotments.push(found.allotment()) }

  ids.map(id => payslip.work_out(facts[id], month, rate))
}
