// Wages are in US dollars, and families are paid in Philippine pesos.

pub type Usd = Decimal(2)
pub type Php = Decimal(2)

pub type Dollars = Usd where 0 <= it

// One wage, allotment or adjustment, as somebody enters it.
pub type Amount = Usd where 0.01 <= it <= 1_000_000

pub type Percent = Decimal(2) where 0.01 <= it <= 100

// Pesos for one dollar.
pub type Rate = Decimal(4) where 0.0001 <= it <= 10_000

// Whether `whole` is the nearest whole number to `numerator / denominator`. A half goes up.
pub spec fn is_nearest(whole: Int, numerator: Int, denominator: Int) -> Bool {
  -denominator < 2 * (whole * denominator - numerator) <= denominator
}

pub fn percent_of(dollars: Dollars, percent: Percent) -> Dollars {
  claim is_nearest(result.units, dollars.units * percent.units, 10_000)
  claim result <= dollars

  dollars.mul_div(percent.units, 10_000, :half_up) else panic("a part is no more than the whole")
}

pub fn to_pesos(dollars: Dollars, rate: Rate) -> Php {
  claim is_nearest(result.units, dollars.units * rate.units, 10_000)

  centavos = dollars.units.mul_div(rate.units, 10_000, :half_up)
    else panic("a month's pay is under nine trillion dollars")
  Php.units(centavos)
}

expect percent_of(1000, 33.33) == 333.30
expect percent_of(0.01, 50) == 0.01
expect to_pesos(100, 56.1234) == 5612.34
expect to_pesos(0.01, 56.5) == 0.57
expect to_pesos(0.01, 56.4999) == 0.56
