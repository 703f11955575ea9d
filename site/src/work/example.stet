// Three made-up companies for the first screen. They go through the same steps as any other paste.
import ./draft { Draft }
import ./workspace { Workspace }

pub const work: Workspace = build()

fn build() -> Workspace {
  var built = Workspace {}
  add(edit built, "Alder Outdoor", alder)
  add(edit built, "Brackenfell", brackenfell)
  add(edit built, "Cinder Trail", cinder)
  for edit company in built.companies { company.is_example = true }
  built
}

fn add(edit built: Workspace, name: Str, pastes: [(Text, Text)]) {
  var id: Int? = none
  for (title, pasted) in pastes {
    var next = Draft(built.company(id))
    next.paste(pasted)
    next.profile.name = name
    next.filing.title = title
    id = built.save(id, next.profile, next.filing)
  }
}

// It reports in thousands, never prints a fourth quarter, and restates the third quarter of 2025.
const alder: List<(Text, Text)> = [
  (
    "10-Q, June 2025",
    """
      (USD in thousands)
      Three Months Ended June 30,  Six Months Ended June 30,
      2025  2024  2025  2024
      Net sales               431,560  402,877  829,672  774,081
      Income from operations   40,981   36,122   72,247   64,532
      Net income               29,807   26,054   51,952   45,927

      June 30, 2025  December 31, 2024
      Cash and cash equivalents  188,325  212,480
      """,
  ),
  (
    "10-Q, September 2025",
    """
      (USD in thousands)
      Three Months Ended September 30,  Nine Months Ended September 30,
      2025  2024  2025  2024
      Net sales                 472,943    438,615  1,302,615  1,212,696
      Income from operations     51,437     44,870    123,684    109,402
      Net income                 37,962     32,716     89,914     78,643

      September 30, 2025  December 31, 2024
      Cash and cash equivalents  171,906  212,480
      """,
  ),
  (
    "10-K, 2025",
    """
      (USD in thousands)
      Year Ended December 31,  2025  2024
      Net sales               1,831,021  1,702,006
      Income from operations    186,702    166,707
      Net income                136,465    120,833
      """,
  ),
  (
    "10-Q, June 2026",
    """
      (USD in thousands)
      Three Months Ended June 30,  Six Months Ended June 30,
      2026  2025  2026  2025
      Net sales               468,215  431,560  894,996  829,672
      Income from operations   46,330   40,981   81,232   72,247
      Net income               34,076   29,807   58,994   51,952

      June 30, 2026  December 31, 2025
      Cash and cash equivalents  229,054  246,713
      """,
  ),
  (
    "10-Q, September 2026",
    """
      (USD in thousands)
      Three Months Ended September 30,  Nine Months Ended September 30,
      2026  2025  2026  2025
      Net sales                 503,662    464,543  1,398,658  1,294,215
      Income from operations     55,174     49,337    136,406    121,584
      Net income                 40,835     36,362     99,829     88,314

      September 30, 2026  December 31, 2025
      Cash and cash equivalents  208,771  246,713
      """,
  ),
]

// It reports by half year, and its year ends in March.
const brackenfell: List<(Text, Text)> = [
  (
    "Interim results, FY26",
    """
      US$m
      Six months ended 30 September  2025  2024
      Turnover                  602.7  561.4
      Operating profit           53.9   48.2
      Profit for the period      38.0   33.6
      Cash at bank and in hand  118.3   96.5
      """,
  ),
  (
    "Annual report, FY26",
    """
      US$m
      Year ended 31 March  2026  2025
      Turnover                  1,274.0  1,180.3
      Operating profit            124.3    109.7
      Profit for the year          88.7     77.7
      Cash at bank and in hand    149.6    124.0
      """,
  ),
  (
    "First-quarter update, FY27",
    """
      US$m
      Q1 FY27  Q1 FY26
      Turnover  309.8  286.2
      """,
  ),
  (
    "Interim results, FY27",
    """
      US$m
      Six months ended 30 September  2026  2025
      Turnover                  655.1  602.7
      Operating profit           61.8   53.9
      Profit for the period      43.9   38.0
      Cash at bank and in hand  141.2  118.3
      """,
  ),
]

// It reports only the year to date, in weeks, and its year ends in January.
const cinder: List<(Text, Text)> = [
  (
    "Fact sheet, February 2025",
    """
      (Dollars in millions, $)
      13 Weeks Ended  26 Weeks Ended  39 Weeks Ended  52 Weeks Ended
      May 4, 2024  Aug 3, 2024  Nov 2, 2024  Feb 1, 2025
      Total revenue              512  1,078  1,627  2,328
      Operating income (loss)    (6)     25     47    135
      Net earnings (loss)        (9)     12     26     90
      Cash and equivalents        74     88     61    158
      """,
  ),
  (
    "Fact sheet, January 2026",
    """
      (Dollars in millions, $)
      13 Weeks Ended  26 Weeks Ended  39 Weeks Ended  52 Weeks Ended
      May 3, 2025  Aug 2, 2025  Nov 1, 2025  Jan 31, 2026
      Total revenue              538  1,128  1,705  2,453
      Operating income (loss)      4     41     67    164
      Net earnings (loss)          1     27     44    115
      Cash and equivalents       102     97     66    181
      """,
  ),
  (
    "Fact sheet, October 2026",
    """
      (Dollars in millions, $)
      13 Weeks Ended  26 Weeks Ended  39 Weeks Ended
      May 2, 2026  Aug 1, 2026  Oct 31, 2026
      Total revenue              561  1,185  1,788
      Operating income (loss)      9     53     84
      Net earnings (loss)          4     35     56
      Cash and equivalents       123    118     84
      """,
  ),
]

// A fourth company, for trying the editor.
pub const to_try: Text = """
  Dunmore Supply, US$ in thousands
  Three months ended  Six months ended  Nine months ended  Year ended
  30 Sep 2025  31 Dec 2025  31 Mar 2026  30 Jun 2026
  Sales to customers          188,402    421,977    596,310    803,554
  Cost of sales             (112,650)  (249,308)  (355,871)  (478,102)
  Operating profit             14,233     39,580     47,912     66,047
  Profit after tax              9,871     28,114     33,420     46,385
  Cash and cash equivalents    52,006     78,431     61,159     70,882
  """
