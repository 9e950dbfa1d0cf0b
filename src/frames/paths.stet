// Tells a library's name from a function's, and its file from its folder.
import ./scanning { before_last_number }

// The folder has its last separator, and is empty if there is none.
pub data FilePath { folder: Str = "", file: Str }

// Whether a name is like `nv.dll`, `NV.DLL` or `libc.so.6`.
pub inline fn is_library(name: Str) -> Bool {
  var stem = name
  while before_last_number(stem, ".") is some(before) {
    decreases stem.size

    stem = before
  }

  has_extension(stem, ".so")
    or has_extension(name, ".dll")
    or has_extension(name, ".exe")
    or has_extension(name, ".dylib")
}

// Every frame's name is tried, and looking for the dot first rules out most of them quickly.
inline fn has_extension(name: Str, extension: Str) -> Bool {
  name.get(name.size - extension.size) == '.'
    and name.bytes.last_items(extension.size).equals_no_case_ascii(extension)
}

pub fn begins_with_folder(text: Str) -> Bool {
  text.bytes is ['/', ..]
    | ['.', '/', ..]
    | ['.', '.', '/', ..]
    | ['a'..='z' | 'A'..='Z', ':', '\\' | '/', ..]
}

// Only a folder that NOTES.md lists is split off. Any other stays a part of the file's name.
pub fn split_folder(path: Str) -> FilePath {
  if begins_with_folder(path) { cut_after_last_separator(path) } else { FilePath { file: path } }
}

// Splits off any folder, however it begins.
pub fn cut_after_last_separator(path: Str) -> FilePath {
  folder_size = max(path.find_last('/') else -1, path.find_last('\\') else -1) + 1
  FilePath { folder: path.first_bytes(folder_size), file: path.last_bytes(path.size - folder_size) }
}
