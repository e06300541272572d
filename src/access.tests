test mode_of_copy {
  :file, 0o4755, true    => 0o4755
  :file, 0o6755, false   => 0o755
  :file, 0o444, false    => 0o444
  :folder, 0o2555, false => 0o2755
  :link, 0o777, true     => none
}
