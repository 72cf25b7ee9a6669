test option_size {
  "--table-size"   => 2
  "--table-size=3" => 1
  "--table-size=x" => 1
  "--table"        => none
  "-table-size"    => none
  "-h"             => none
  "-3"             => none
  "--=3"           => none
  "table-size"     => none
}
