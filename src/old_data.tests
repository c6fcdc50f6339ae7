// The data folder that the last build without times wrote. Its one drive, OLD, had sent power-on
// count 5 and sequence number 9, with 700 bytes written and 1 erase cycle. The secret in it was
// drawn for this sample alone.
import codec

const journal_base64 = """
  CgoKCgoKCgoKCgoKCgoKCgoKCgoKCgoKCgoKCgoKCgoKCgoKCgoKCgoKCgoKMTE1NTU1NTU3MSAjMiAxNTMxCgozODg2OTk3
  NDY5IDAgAwZkcml2ZXMCAgAXa2l0X2tleXNfdXNlZCB2ZXJzaW9uIDICAgAWa2l0X2tleXNfZHVlIHZlcnNpb24gMgICAAoK
  OTIyNTQwMTQ0IDAgAwZzZWNyZXQBATSDqxwfh9TJHlq5EuV9ZAaFwWHqoASpFLngwoE8Y2BgQFFmNDhkMGJjYjFlYTMxMjBh
  MkBgBmRyaXZlcwEBYIOrHB+H1MkeWrkS5X1kBoXBYeqgBKkUueDCgTxjoQLfMOXIUmlzX3Bhc3RfbGFzdF9lcG9jaEEAYVFm
  Mzk4ODhkNWZkYzg2N2M2ZUBRZmE5NTg3MmMyY2UxZmVhNGRAYAABAf81BAAAAAAAAIL8J+XXZkZkcml2ZXNiwGWDwNjzV2tp
  dF9rZXlzX3VzZWQgdmVyc2lvbiAyY8B2a8DY88DY81ZraXRfa2V5c19kdWUgdmVyc2lvbiAyZMB2a8B2a8DY88DY83heGW0P
  gnBCun3A2exhRnNlY3JldBkY/IJwQrp9wNnsYUZkcml2ZXMZ3B6CcEK6fcDZ7GFGbmV3ZXN0GQUBgnBCun3A2exhTWNsb3Nl
  ZF9lcG9jaHMZ3dSCcEK6fcDZ7GFKb3Blbl9lcG9jaBnUA4JwQrp9wKldYVJpc19wYXN0X2xhc3RfZXBvY2gZiImCcEK6fcDZ
  7GFNYnl0ZXNfd3JpdHRlbhn7u6aCcEK6fcDZ7GFMZXJhc2VfY3ljbGVzGZNhgnBCun3A2exhUnJlYWxsb2NhdGVkX2Jsb2Nr
  cxkr04JwQrp9wNnsYUhzZXF1ZW5jZRk89IJwQrp9wNnsYUlwb3dlcl9vbnMZ0QOCcEK6fcDZ7GFIY291bnRlcnMZhW+CcEK6
  fcDZ7GFNa2l0X2tleXNfdXNlZBl8hoJwQrp9wNnsYUxraXRfa2V5c19kdWUZ+puCcEK6fcDZ7GFFdW50aWwZ5ueCcEK6fcDZ
  7GFDc3VtGeY9gnBCun3A2exhRHJvbGUZtD+CcEK6fcDZ7GFFcmVwbHkZg5iCcEK6fcDZ7GFIcmVzcG9uc2UZajGCcEK6fcDZ
  7GFHZmFpbHVyZRmkzYJwQrp9wNnsYUZzdGF0dXMZdCWCcEK6fcDZ7GFIY2FuY2VsZWQZFiyCcEK6fcDZ7GFHbWVzc2FnZRnl
  BYJwQrp9wNnsYUVmaWVsZBlq4YJwQrp9wNnsYUVsYWJlbBmOGoJwQrp9wNnsYUVjYXVzZRnFlYJwQrp9wNnsYURjb2RlGVA7
  gnBCun3A2exhRGtpbmQZuzCCcEK6fcDZ7GFIcHJvYmxlbXMZuqaCcEK6fcDZ7GFGcmVhc29uGR+JgnBCun3A2exhRHNhaWQZ
  4T6CcEK6fcDZ7GFHaW52YWxpZBk4noJwQrp9wNnsYUhyZWplY3RlZBlfGYJwQrp9wNnsYUl0b29fbGFyZ2UZyeqCcEK6fcDZ
  7GFMYWxyZWFkeV9kb25lGTE6gnBCun3A2exhTGtleV9jb25mbGljdBnfooJwQrp9wNnsYURib2R5GYwPgnBCun3A2exhR2hl
  YWRlcnMZ3zCCcEK6fcDZ7GFEbmFtZRmUkYJwQrp9wNnsYUV2YWx1ZRlJpoJwQrp9wNnsYUVlbXB0eRnilIJwQrp9wNnsYURq
  c29uGdjzgnBCun3A2exhRHRleHQZtbWCcEK6fcDZ7GFFYnl0ZXMZvECCcEK6fcDZ7GFMa2l0X3N0b3JlX2lkGeOEgnBCun3A
  2exhTWtpdF9maWxlc190YWcZ5sKCcEK6fcDZ7GFRa2l0X2ZpbGVzX3JlY291bnQKCjE3MDYwNTc4NDEgMCADBnNlY3JldAEA
  AeAMa2l0X3N0b3JlX2lkAQAB4A1raXRfZmlsZXNfdGFnAQAB4BFraXRfZmlsZXNfcmVjb3VudAEAAeALa2l0X2xhc3RfaWQB
  AAEACgoyNzc1OTI1NTI2IDMgCgoxMDY3MTY2OTgxIDE1MzEgAwZzZWNyZXQBABFQLqlKBFW0WkQJMBvKz8CPXwZkcml2ZXMC
  AgEMqHagp5tqG/9OT0xELIQFAdQD3B7d1GAAg9EDK9M89IOTYYiJ+7umABm8AgEJBYOTYYiJ+7umABm8AgEMa2l0X3N0b3Jl
  X2lkAQAiWCBlZTY4MTA0M2YwMjk2OWY0NWNmZDg2ZDE4MjkxNDViYwoKMTE2MjQzNzU0OSA9MTY5Nwo=
  """

pub fn journal() -> List<u8> {
  var bytes = codec.from_base64(journal_base64.replace("\n", "")) else panic("it's base64")
  bytes.grow_to(69_632, 0)
  bytes
}

pub const other_journal = "\n" + "-".repeat(62) + "\n"
pub const journal_end = "\n2093102900 1697 5 2 1531\n"
