// The conventions that steps can disagree about, and what it means for two settings to agree.

pub table Convention | title: Str {
  order              | "sort order"
  encoding           | "text encoding"
  timezone           | "time zone"
}

// One value for each convention.
pub data PerConvention<T> { order: T, encoding: T, timezone: T }

pub fn PerConvention.of(self, convention: Convention) -> read T {
  claim if convention == :order { identical(result, @order) }
  claim if convention == :encoding { identical(result, @encoding) }
  claim if convention == :timezone { identical(result, @timezone) }

  match convention {
    :order => @order
    :encoding => @encoding
    :timezone => @timezone
  }
}

// What a setting does, however it's spelled.
pub type Meaning =
  | exact(Text)   // Two of these behave alike just when their keys are equal.
  | opaque(Text)  // Only the name is known, and another name may mean the same.
  // A language's sort order, for text in one codeset. Whether it agrees with that language's order
  // in another codeset depends on whether the text is converted on the way.
  | collation(key: Text, codeset: Text)
  | unknown

// Two settings are known to differ just if both have a key, and the keys differ.
pub spec fn Meaning.key(self) -> Text? {
  match self {
    :exact(key) | :collation(key, _) => key
    :opaque(_) | :unknown => none
  }
}

pub data Choice {
  meaning: Meaning,
  // Where it comes from, for the report, such as "LANG=en_US.UTF-8".
  origin: Text,
}

pub type Agreement = same | different | unsure

pub fn agreement(a: Meaning, b: Meaning) -> Agreement {
  claim (result == :same) == (a == b and a != :unknown)
  claim (result == :different) == (a.key() is some(x) and b.key() is some(y) and x != y)

  if a == b and a != :unknown { return :same }
  match (a, b) {
    (:exact(x) | :collation(x, _), :exact(y) | :collation(y, _)) if x != y => :different
    else => :unsure
  }
}
