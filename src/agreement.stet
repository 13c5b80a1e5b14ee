// The terms of a union agreement, and how they're read from JSON.
pub module

import json { Json }

pub type Name = Text where is_name(it), "must not be blank, or begin or end with a space"
pub type Money = Decimal(3)
pub type Rate = Money where it > 0, "must be above zero"
pub type Count = Int where it >= 0, "must not be negative"
pub type Days = Int where it >= 1, "must be at least 1"

fn is_name(text: Str) -> Bool { not text.is_empty() and text.trim() == text }

pub type SeniorityKind = plant | department

pub data Job {
  name: Name,
  department: Name,
  rate: Rate,
  seniority: SeniorityKind,  // The list that governs this job's cuts, displacements and recalls.
}

// The earlier date or the lower lot wins.
pub type TieBreaker = hire_date | birth_date | lot

pub data TieTerms {
  plant_seniority_first: Bool,  // Whether a tie in a department goes to plant seniority first.
  by: List<TieBreaker>,
}

// How long seniority stays frozen in a department that a worker has left. None is for good.
pub data TransferTerms { kept_months: Count? }

// Each period runs from the day of a layoff from a regular job, and pauses during temporary work.
pub data LayoffTerms {
  plant_grows_months: Count,
  department_grows_months: Count,
  recall_months: Count?,  // None means that recall rights never lapse.
}

// Where a displaced worker may look for a job.
pub type Reach = department_only | department_first | plant_wide

pub data DisplacementTerms {
  reach: Reach,
  upward: Bool,  // Whether a worker may take a job that pays more than their own.
}

pub data RefusalTerms {
  may_decline_temporary: Bool,
  temporary_up_to_days: Days?,  // None protects the refusal of temporary work of any length.
  may_decline_lower_paid: Bool,
  others_allowed: Count,  // The unprotected refusal after this many ends seniority.
}

pub fn RefusalTerms.protects_temporary(self, days: Days) -> Bool {
  @may_decline_temporary and not (@temporary_up_to_days is some(longest) and days > longest)
}

pub data Agreement {
  jobs: List<Job>,
  ties: TieTerms,
  transfer: TransferTerms,
  layoff: LayoffTerms,
  displacement: DisplacementTerms,
  refusals: RefusalTerms,
}
  where has_distinct_names(jobs), "two jobs have the same name",
    find_split(jobs.map(job => Listing { name: job.name, department: job.department })) is none,
    "two departments' names differ only in capitals or spaces"

pub Agreement is Json

fn has_distinct_names(jobs: [Job]) -> Bool { Set.of(jobs.map(job => job.name)).size == jobs.size }

// One department that's spelled in two ways, which would silently split its seniority list. These
// are the first jobs to use each spelling.
pub data SplitDepartment { job: Text, other_job: Text }

pub SplitDepartment is Shown {
  fn text(self) -> Text {
    "the departments of {@job} and {@other_job} differ only in capitals or spaces"
  }
}

// The jobs as they're written, before any of the agreement's rules is checked.
data Outline is Json { jobs: List<Listing> }
data Listing { name: Text, department: Text }

fn find_split(jobs: [Listing]) -> SplitDepartment? {
  var first_jobs = Map<Text, Listing>()
  for job in jobs {
    first = first_jobs.get_or_insert(without_capitals_or_spaces(job.department), job)
    if first.department != job.department {
      return SplitDepartment { job: first.name, other_job: job.name }
    }
  }

  none
}

fn without_capitals_or_spaces(name: Str) -> Text {
  var plain = ""
  for c in name.chars {
    if not (c.is_space() or c is '\u{200B}' | '\u{FEFF}') { plain.push_char(c.lower_ascii()) }
  }

  plain
}

// Unknown fields are refused, since a misspelled term would silently change people's rights.
pub fn Agreement.parse(source: [u8]) -> Agreement fails json.Error | SplitDepartment {
  // The types would refuse this too, but their messages can't name the two jobs.
  if source.utf8() is some(text)
      and json.try_decode<Outline>(text) is some(outline)
      and find_split(outline.jobs) is some(split) {
    fail split
  }

  json.decode_strict<Agreement>(source)
}

pub data UnknownJob { name: Text }

pub UnknownJob is Shown {
  fn text(self) -> Text { "the agreement has no job named {@name}" }
}

pub fn Agreement.job(self, name: Str) -> Job fails UnknownJob {
  claim succeeds == @jobs.any(job => job.name == name)
  claim if succeeds { result.name == name and @jobs.has(result) }

  @jobs.first_where(job => job.name == name) else fail UnknownJob { name }
}

// In the order that the jobs first name them.
pub fn Agreement.departments(self) -> List<Name> { Set.of(@jobs.map(job => job.department)).keys() }
