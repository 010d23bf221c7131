// What to call the two rangers.
import printf

pub type Names { pub readonly first: Text, pub readonly second: Text }

// Makes the names safe to print.
pub fn Names.new(first: Str, second: Str) -> Names {
  Names { first: printf.replace_control_chars(first), second: printf.replace_control_chars(second) }
}

// Rangers are named after their files, with the folders too if that's all that tells them apart.
pub fn Names.of_files(first: Str, second: Str) -> Names {
  if stem(first) == stem(second) { Names(first, second) } else { Names(stem(first), stem(second)) }
}

fn stem(path: Str) -> Str { (path.cut_last('/').1 else path).trim_suffix(".csv") }
