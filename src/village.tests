// The sample organ, which most tests play.
import json
import ./layout { Layout }
import ./organ_file { OrganFile }

pub const file: Str = embed "../organs/village.json"

pub fn build(text: Str = file) -> Layout { json.decode_strict<OrganFile>(text).layout() }
