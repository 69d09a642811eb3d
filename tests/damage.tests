import patchpick { ParseError, Patch }

const first = "--- a/x\n+++ b/x\n@@ -1 +1 @@\n-a\n+b\n"

test "damage after a hunk isn't taken for a message" {
  rest = each(
    "@ -9 +9 @@\n-c\n+d\n",  // The last hunk has lost an @.
    "diff --g",  // The text is cut off.
    "-- \n-c\n",  // The count is too low, and the next removed line looks like a signature.
  )

  expect Patch.parse_files("{first}{rest}") fails ParseError { .. }
}
