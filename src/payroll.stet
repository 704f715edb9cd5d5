// Finds who has pay in a month that isn't closed, and works out their payslips from the tables.
import json { AsText }
import sql { Row }
import time { YearMonth }
import server/db { Tx }
import ./access
import ./callers { Viewer }
import ./contracts
import ./division { Priority }
import ./money { Amount, Percent, Rate }
import ./payslip { Adjustment, Allotment, Facts, Payslip, Recipient, Share }
import ./portions

pub data Payee { seafarer_id: Int }
pub Payee is Row

// Those who were aboard, or have an adjustment, at some time from `first` to `last`.
pub fn payees(viewer: Viewer, first: YearMonth, last: YearMonth) -> sql.Rows<Payee> {
  """
    select seafarer_id from {contracts_aboard(viewer, first, last)}
    union
    select seafarer_id from {access.visible_adjustments(viewer)}
    where month between {first} and {last}
    """
}

fn contracts_aboard(
  viewer: Viewer,
  first: YearMonth,
  last: YearMonth,
) -> sql.Rows<access.Contracts> {
  access.visible_contracts(viewer)
    .where("joined_on <= {last.last_day()} and (left_on is null or left_on >= {first.first_day()})")
}

// How many payslips are in memory at once, and about how many lines of back pay.
const batch_size = 200
const batch_lines = 30_000

data Weight is Row { seafarer_id: Int, lines: Int }

// Splits `everyone` into runs that fit in memory. Back pay adds a line for each of its months and
// allotments, and needs earlier payslips that may have had back pay too. So whoever has a
// backdated adjustment in `month` is weighed by all the months that theirs have named so far.
pub fn batches(
  viewer: Viewer,
  edit tx: Tx,
  everyone: [Payee],
  month: YearMonth,
) -> List<List<Payee>> {
  // A close pays only those who are in a batch, and pays them once for each.
  claim if succeeds { result.flat_map(batch => batch) == everyone }

  weights = tx.all<Weight>("""
    select seafarer_id, count(distinct (month, for_month)) * (
      select count(*) + 1 from {access.visible_allotments(viewer)}
      where allotment.seafarer_id = adjustment.seafarer_id and first_month <= {month}) as lines
    from {access.visible_adjustments(viewer)}
    where seafarer_id = any({everyone.map(payee => payee.seafarer_id)})
      and month <= {month} and for_month is not null
    group by seafarer_id having max(month) = {month}
    """)
  pack(everyone, Map.of(weights, weight => (weight.seafarer_id, weight.lines)))
}

fn pack(everyone: [Payee], lines_of: Map<Int, Int>) -> List<List<Payee>> {
  claim result.flat_map(run => run) == everyone
  claim every run in result { 1 <= run.size <= batch_size }
  claim every run in result { run.size == 1 or lines_in(run, lines_of) <= batch_lines }

  var runs = List<List<Payee>>(), room = 0
  for at, payee in everyone {
    invariant runs.flat_map(run => run) == everyone[..at]
    invariant every run in runs { 1 <= run.size <= batch_size }
    invariant every run in runs { run.size == 1 or lines_in(run, lines_of) <= batch_lines }
    invariant if runs.last() is some(run) { room == batch_lines - lines_in(run, lines_of) }

    lines = lines_of.get(payee.seafarer_id) else 0
    if edit runs.last() is some(run) and run.size < batch_size and lines <= room {
      run.push(payee)
      room -= lines
    } else {
      runs.push([payee])
      room = batch_lines - lines
    }
  }

  runs
}

spec fn lines_in(run: [Payee], lines_of: Map<Int, Int>) -> Int {
  run.sum(payee => lines_of.get(payee.seafarer_id) else 0)
}

data AdjustmentRow is Row { seafarer_id: Int, adjustment: Adjustment }

data AllotmentRow is Row {
  id: Int,
  seafarer_id: Int,
  recipient_id: Int,
  name: Text,
  bank_account: Text,
  amount: Amount?,
  percent: Percent?,
  priority: Priority,
  first_month: YearMonth,
  last_month: YearMonth?,
}

fn AllotmentRow.allotment(self) -> Allotment {
  share: Share = match @amount {
    some(amount) => :fixed(amount)
    none => :percent(@percent else panic("a constraint requires an amount or a percent"))
  }

  recipient = Recipient { id: @recipient_id, name: @name, bank_account: @bank_account }
  Allotment {
    id: @id,
    recipient,
    priority: @priority,
    share,
    first_month: @first_month,
    last_month: @last_month,
  }
}

pub spec fn are_for(slips: [Payslip], batch: [Payee], month: YearMonth, rate: Rate) -> Bool {
  slips.size == batch.size and every i, slip in slips {
    slip.seafarer_id == batch[i].seafarer_id and slip.month == month and slip.php_per_usd == rate
  }
}

// Returns a payslip for each of `batch`, in the same order.
pub fn work_out(
  viewer: Viewer,
  edit tx: Tx,
  batch: [Payee],
  month: YearMonth,
  rate: Rate,
) -> List<Payslip> {
  claim if succeeds { are_for(result, batch, month, rate) }

  ids = batch.map(payee => payee.seafarer_id)
  var facts = Map.of(ids, id => (id, Facts { seafarer_id: id }))

  aboard = contracts_aboard(viewer, month, month).where("seafarer_id = any({ids})")
  for contract in contracts.load(edit tx, aboard) {
    invariant is_by_seafarer(facts)

    facts[contract.seafarer_id].contracts.push(contract.service())
  }

  adjustments = tx.all<AdjustmentRow>("""
    select * from {access.visible_adjustments(viewer)}
    where seafarer_id = any({ids}) and month = {month} order by id
    """)
  for found in adjustments {
    invariant is_by_seafarer(facts)

    facts[found.seafarer_id].adjustments.push(found.adjustment)
  }

  due = ids.flat_map(id => portions.increases(facts[id].adjustments)
    .map(portion => SeafarerMonth { seafarer_id: id, month: portion.month }))
  for slip in take earlier_payslips(viewer, edit tx, due) {
    invariant is_by_seafarer(facts)

    facts[slip.seafarer_id].earlier.push(slip)
  }

  to_divide = due + ids.map(id => SeafarerMonth { seafarer_id: id, month })
  allotments = tx.all<AllotmentRow>("""
    select allotment.*, recipient.name, recipient.bank_account
    from {access.visible_allotments(viewer)}
    join {access.visible_recipients(viewer)} on recipient.id = allotment.recipient_id
    where allotment.seafarer_id = any({ids})
      and exists (
        select 1 from {as_rows(to_divide)} wanted where wanted.seafarer_id = allotment.seafarer_id
          and wanted.month between allotment.first_month and coalesce(allotment.last_month, wanted.month))
    order by allotment.id
    """)
  for found in allotments {
    invariant is_by_seafarer(facts)

    facts[found.seafarer_id].allotments.push(found.allotment())
  }

  ids.map(id => payslip.work_out(facts[id], month, rate))
}

spec fn is_by_seafarer(facts: Map<Int, Facts>) -> Bool {
  every id, entry in facts { entry.seafarer_id == id }
}

data SeafarerMonth is Row { seafarer_id: Int, month: YearMonth }

fn as_rows(pairs: [SeafarerMonth]) -> sql.Rows<SeafarerMonth> {
  (ids, months) = (pairs.map(pair => pair.seafarer_id), pairs.map(pair => pair.month))
  "select * from unnest({ids}::bigint[], {months}::text[]) pair (seafarer_id, month)"
}

// Returns the payslips of those closed months, and any since then with an adjustment backdated to
// one, oldest first.
fn earlier_payslips(viewer: Viewer, edit tx: Tx, closed: [SeafarerMonth]) -> List<Payslip> {
  if closed.is_empty() { return [] }

  tx.all<AsText<Payslip>>("""
    select document from {access.visible_payslips(viewer)}
    where (seafarer_id, month) in (
      select seafarer_id, month from {as_rows(closed)}
      union
      select seafarer_id, month from {access.visible_adjustments(viewer)}
      where (seafarer_id, for_month) in (select seafarer_id, month from {as_rows(closed)}))
    order by month
    """)
    .map(document => document.value)
}
