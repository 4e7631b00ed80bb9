// SQL's quoted names.
import ./firm { expect_notes }

test "a quoted name is a label, or another field's key, as it is bare" {
  expect_notes(
    each(
      `WHERE "users"."id" = 902 [= LEE] AND job_id = 4417 [= EXPORT]`,
      "WHERE `users`.`id` IN (902 [= LEE], 31 [= PRIYA])",
      "WHERE [dbo].[accounts].[id] = 902 [= ACME]",
      `{"sql":"WHERE \"users\".\"id\" = 902 [= LEE]"}`,
      "WHERE \"orders\".\"id\" = 902 AND `jobs`.`priority` = 17",
    )
  )
}
