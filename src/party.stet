// A buyer or a seller, who attends through representatives.
import ./attendance_rule { Rule }

pub type Side = buyer | seller

pub data Party { side: Side, rule: Rule }
