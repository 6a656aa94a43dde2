#!/usr/bin/env python3
# With no mail settings, `stet run` prints each mail, but a built server can't send any. It still has
# to let its admin in, and has to refuse whatever would leave someone waiting for a mail.
from built_server import call, refusal, running, sign_in

NO_MAIL = "This site can't send email yet."

with running():
    tutor = sign_in("admin@example.com")
    assert refusal("reset/send_link", email="admin@example.com") == NO_MAIL
    assert refusal("people/invite", tutor, name="Ann", email="ann@example.com", role="child") == NO_MAIL

    joining = dict(name="Ann", email="ann@example.com", password="a-password", code=None)
    assert refusal("account/join", **joining) == "You need an invitation to join."
    assert call("classroom/pupils", tutor).read() == b"[]"
