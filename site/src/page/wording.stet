// What the page calls things.
import ../rules/hull { SectionId }
import ../rules/terminal { BeltId }

pub fn belt_name(id: BeltId) -> Str { ["A", "B", "C"][id] }

pub fn tank_name(section: SectionId) -> Text {
  match section {
    0 => "the stern tank"
    8 => "the bow tank"
    else => "tank {section}"
  }
}

pub fn tonnes(weight: Int) -> Text { "{weight.with_commas()} t" }
