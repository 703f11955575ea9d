// Returns the headings that don't give just these scales. Bars separate their lines or cells.
fn misread(expected: [Scale], headings: [Str]) -> List<Text> {
  headings
    .filter(heading => for_money(heading.split_text("|").map(piece => "{piece}")) != expected)
    .map(heading => "{heading}")
}

test "the usual ways to give a scale are read, even beside a date" {
  expect misread(
    [:thousands],
    [
      "$000s",
      "(000's omitted)",
      "RMB'000",
      "A$'000",
      "EUR 1,000",
      "1 000 EUR",
      "Amounts in NOK 1 000",
      "31.12.2025 TEUR",
      "December 31|TEUR",
      "2025 £000 2024 £000",
      "(Unaudited—in thousands)",
      "All amounts are in thousands of U.S. dollars.",
      "The table shows revenue (in thousands):",
      "The figures below are presented in thousands of dollars.",
    ],
  ) == []
  expect misread(
    [:millions],
    [
      "Q3 2025 MSEK",
      "MSEK 2025 2024",
      "$m 30 September 2026",
      "June 30 $m",
      "£m 26 weeks",
      "Rs. million",
      "Millions of yen",
      "First half of 2025 € million",
      "2025-26 million",
      "€m 1-9/2025",
      "Year ended December 31|millions of euros",
      "Six months to|£m",
      "As of|$ million",
      "£m % £m",
      "€ million Three months ended",
      "First half MSEK",
      "Year ended December 31 Millions of dollars",
      "Millions of Canadian dollars.",
      "€ million - unaudited",
      "Income statement million EUR",
      "Three months ended|Million EUR",
    ],
  ) == []
}

test "shares don't hide the money's scale" {
  expect misread(
    [:millions],
    [
      "(In millions, except number of shares, which are|reflected in thousands, and per-share amounts)",
      "$ / shares in Units, shares in Thousands, $ in Millions",
      "shares in Thousands $ in Millions",
      "$ in Millions shares in Thousands",
      "$m shares (000s)",
      "(in millions of shares and dollars)",
      "(in millions of dollars and thousands of shares)",
      "($ & shares in millions)",
      "(in millions except shares)",
      "Earnings per share (in millions)",
      "Share capital (in millions)",
      "Shares|Amount|(in millions)",
      "Shares|$m",
      "(million EUR and shares in thousands)",
      "[shares in thousands, $ in millions]",
      "$ in millions/shares in thousands",
      "(shares in thousands, all other amounts in millions)",
      "(Dollars, except share data, in millions)",
    ],
  ) == []
}

test "neither a count of shares nor an amount gives a scale" {
  expect misread(
    [],
    [
      "Weighted average shares|(in thousands)",
      "Number of shares ('000)",
      "'000 shares",
      "Shares* (in thousands)",
      "(Unaudited-shares in thousands)",
      "Revenue: $1,000 Million",
      "Our first billion dollar year",
      "Sales were in the $ billions.",
      "We invested in millions of dollars of equipment",
      "Revenue reached 2015 million euros",
      "Shares outstanding (amounts in thousands)",
      "Shares, $0.01 par value, in thousands",
      "(In dollars, except shares, which are in thousands)",
      "(in thousands of|shares)",
      "USD ($) shares|in Thousands",
      "(In dollars, except share data in thousands)",
      "Sales Pass One Billion Dollars",
      "We expect $1.2-1.3 billion",
      "Over $1+ billion",
      "$1.2bn",
      "Net sales MSEK 1,234 (1,100)",
      "Sales rose to 12 €m",
      "Sales were 2015 MSEK",
      "We have 250 000 users",
      "Each one costs $1,000.",
      "Revenue of US$1.2 billion, up 8%",
      "Sales of EUR 12.3 (11.0) million",
      "Revenue of RMB1.2 billion",
      "Sales Reach EUR950 Million",
    ],
  ) == []
}
