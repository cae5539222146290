# Notes

## Open questions about the spec
- **How long can a certificate's name be?** The spec doesn't say, but pages have a fixed size. A
  name has room for 255 bytes, which holds any DNS name, serial number or fingerprint. A longer one
  is refused, and never cut short.
- **How are ties settled?** The spec only asks for the same way every time. Here it's by name, byte
  by byte, so the order doesn't depend on the queue's history.
- **May rescheduling bring a deadline forward?** Here it may, since a retry in an hour can come
  before the expiry that was queued.

## Rules that must always hold
1. The certificate that I'm offered next is the one due soonest, and ties always go the same way.
2. Every certificate that I added and haven't removed is queued exactly once.
3. If a reschedule is killed, or the recovery after it is, the certificate has its old deadline and
   count or its new ones, and never one of each. Every other change is all or nothing too.
4. A change that was reported as done is never lost, even if the power fails.
5. No page is touched until the change is safe in the redo log, and the log isn't trimmed until the
   pages are safe.
6. Rescheduling raises that certificate's retry count by one, and changes no other certificate.
7. A damaged page or log is reported, and never taken for my data.
