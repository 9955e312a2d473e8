// What counts as the same job, for an approval and for one answer to several flags.
import ../share/names { key_of }
import ./records { Finding }
import ./scan_spec { folded }

// The keys of a department and a title.
pub data JobKey { department: Text, title: Text }

pub fn JobKey.new(department: Str, title: Str) -> JobKey {
  claim result.department == folded(department) and result.title == folded(title)

  JobKey { department: key_of(department), title: key_of(title) }
}

// Whether the flag shows this job. A key is slow to work out, so this starts with the one that more
// often differs.
pub fn JobKey.fits(self, finding: Finding) -> Bool {
  claim result == (@department == folded(finding.department) and @title == folded(finding.title))

  key_of(finding.title) == @title and key_of(finding.department) == @department
}
