// A shop's details as they're typed, before they're known to be readable.
import time { YearMonth }
import unicode
import ./drafts { not_an_amount, read_optional_amount }
import ./gstin
import ./headings { Amounts }
import ./shop { Profile, is_in_range }

pub data ProfileDraft {
  name: Text = "",
  gstin: Text = "",
  month: Text,  // Its number in the year.
  year: Text,
  interstate: Text = "",
  central: Text = "",
  state: Text = "",
}

pub fn blank_profile(month: YearMonth) -> ProfileDraft {
  ProfileDraft { month: "{month.month}", year: "{month.year}" }
}

pub fn draft_of(profile: Profile) -> ProfileDraft {
  ProfileDraft {
    ..blank_profile(profile.first_month),
    name: profile.name,
    gstin: profile.gstin,
    interstate: "{profile.opening_credit.interstate}",
    central: "{profile.opening_credit.central}",
    state: "{profile.opening_credit.state}",
  }
}

// Returns none if any of the fields has a problem.
pub fn ProfileDraft.read(self) -> Profile? {
  if @name_problem() is not none { return none }
  Profile {
    name: unicode.trim(@name),
    gstin: gstin.tidy(@gstin),
    home: try gstin.home_state(@gstin),
    first_month: try @first_month(),
    opening_credit: Amounts {
      interstate: try read_optional_amount(@interstate),
      central: try read_optional_amount(@central),
      state: try read_optional_amount(@state),
    },
  }
}

fn ProfileDraft.first_month(self) -> YearMonth? {
  month = try YearMonth.parse("{@year.trim()}-{@month.pad_start(2, '0')}")
  if is_in_range(month) { month } else { none }
}

pub fn ProfileDraft.name_problem(self) -> Text? {
  if unicode.trim(@name).is_empty() { "Give the shop a name." } else { none }
}

pub fn ProfileDraft.gstin_problem(self) -> Text? {
  if gstin.home_state(@gstin) is none {
    "That isn't a valid GSTIN. Check all 15 characters."
  } else {
    none
  }
}

pub fn ProfileDraft.year_problem(self) -> Text? {
  if @first_month() is none { "Enter a month from July 2017 to 2099." } else { none }
}

pub fn amount_problem(text: Str) -> Text? {
  if read_optional_amount(text) is none { not_an_amount } else { none }
}
