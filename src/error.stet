// Why a call on a volume was refused.

pub table Reason  | message: Str {
  bad_name        | "a name is 1 to 255 bytes with no ;, and isn't . or .."
  bad_label       | "what follows a ; has to be a label, such as fr, pt-BR, sr-Latn or *@320x240"
  missing         | "no such variant"
  not_a_directory | "a file was found where a directory is needed"
  is_a_directory  | "it's a directory"
  not_empty       | "the directory isn't empty"
  tie             | "it would tie with the variant that already has this label"
  full            | "the volume is full"
  out_of_ids      | "the volume has used all of its directory ids"
}

pub data Error { reason: Reason, path: Text }

Error is Shown {
  fn text(self) -> Text { "{@path}: {@reason.message}" }
}

pub data TooSmall { needed: Size }

TooSmall is Shown {
  fn text(self) -> Text { "the volume needs at least {@needed} bytes" }
}
