// The library's entry point, which prices deliveries under indexed supply contracts. This is all
// that other projects can use.
pub module

import time { Date }
import ./src/amounts
import ./src/contracts
import ./src/formulas
import ./src/fractions
import ./src/histories
import ./src/invoices
import ./src/limits
import ./src/linking
import ./src/movements
import ./src/obstacles
import ./src/price_lists
import ./src/prices
import ./src/quotes
import ./src/refusals
import ./src/rounding
import ./src/schedules
import ./src/statements
import ./src/steps
import ./src/tables

// Works out what a delivery costs, with every figure of the calculation.
pub fn invoice(contract: Contract, tables: Tables, delivery: Delivery) -> Invoice fails Refusal {
  claim same as invoices.invoice

  invoices.invoice(contract, tables, delivery)
}

// Writes out that calculation, so that the city can repeat it from the published indexes.
pub fn statement(bill: Invoice) -> Text { statements.statement(bill) }

// Lists what an on-time delivery of each product costs on this date, in the contract's order.
pub fn price_list(contract: Contract, tables: Tables, date: Date) -> List<ListedPrice>
    fails UnpricedProduct {
  claim same as price_lists.price_list

  price_lists.price_list(contract, tables, date)
}

// Writes out that list as CSV, with semicolons and decimal commas.
pub fn price_list_csv(list: [ListedPrice]) -> Text { price_lists.price_list_csv(list) }

// Amounts.
pub type Euros = amounts.Euros
pub type Price = amounts.Price
pub type Percent = amounts.Percent
pub type Portion = amounts.Portion
pub type Change = amounts.Change

// A contract.
pub type Contract = contracts.Contract
pub type Product = contracts.Product
pub type Share = contracts.Share
pub type Name = contracts.Name
pub type Lag = contracts.Lag
pub type MonthCount = contracts.MonthCount
pub type Limits = limits.Limits
pub type Threshold = limits.Threshold
pub type Counting = limits.Counting
pub type Margin = limits.Margin
pub type Schedule = schedules.Schedule
pub type Interval = schedules.Interval
pub type ReviewLimits = steps.ReviewLimits
pub type Increment = rounding.Increment

// The index tables.
pub type Tables = tables.Tables
pub type Series = tables.Series
pub type Row = tables.Row
pub type Points = tables.Points
pub type IndexValue = tables.IndexValue
pub type Conflict = tables.Conflict
pub type ExtraColumn = tables.ExtraColumn
pub type StrayQuote = tables.StrayQuote

// A delivery, and its invoice or refusal.
pub type Delivery = invoices.Delivery
pub type Quantity = invoices.Quantity
pub type Invoice = invoices.Invoice
pub type Refusal = refusals.Refusal

// A line of a price list, and why there may be no list.
pub type ListedPrice = price_lists.ListedPrice
pub type UnpricedProduct = price_lists.UnpricedProduct

// The figures in an invoice.
pub type PriceInForce = prices.PriceInForce
pub type Basis = prices.Basis
pub type Quote = quotes.Quote
pub type Obstacle = obstacles.Obstacle
pub type Line = formulas.Line
pub type LimitedChange = limits.LimitedChange
pub type Movement = movements.Movement
pub type Average = movements.Average
pub type Reading = linking.Reading
pub type Link = linking.Link
pub type Overlap = linking.Overlap
pub type Fraction = fractions.Fraction
pub type History = histories.History
pub type Review = histories.Review
pub type Step = steps.Step
pub type LimitAmounts = steps.LimitAmounts
pub type Cents = steps.Cents
pub type Outcome = steps.Outcome
