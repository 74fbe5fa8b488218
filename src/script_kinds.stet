// Tells what a <script> element holds, as a browser does.
import ./import_maps
import ./references { Reference }
import ./scripts

pub type ScriptKind = code | import_map

// Takes the element's `type` and `language`. Returns none for a kind that a browser ignores.
pub fn kind_of(written_type: Text?, language: Str) -> ScriptKind? {
  match full_type(written_type, language).cut('/') {
    ("importmap", none) => :import_map
    ("module", none) => :code
    ("text" | "application", some("javascript" | "x-javascript")) => :code
    ("text" | "application", some("ecmascript" | "x-ecmascript")) => :code
    ("text", some("javascript1.0" | "javascript1.1" | "javascript1.2" | "javascript1.3")) => :code
    ("text", some("javascript1.4" | "javascript1.5" | "jscript" | "livescript")) => :code
    else => none
  }
}

// In lower case. The language counts only if there's no `type`, not even an empty one.
fn full_type(written_type: Text?, language: Str) -> Text {
  match written_type {
    some(written) if not written.is_empty() => written.trim().lower_ascii()
    none if not language.is_empty() => "text/{language.lower_ascii()}"
    else => "text/javascript"
  }
}

pub fn ScriptKind.references_in(self, text: [u8]) -> List<Reference> {
  match self {
    :code => scripts.references_in(text)
    :import_map => import_maps.references_in(text)
  }
}
