From: Bob Ito <bob@home.example>
To: repairs@oakhouse.example
Date: Mon, 14 Dec 2026 10:00:00 +0000
Message-ID: <4@home.example>
Subject: Boiler

The boiler rattles.
