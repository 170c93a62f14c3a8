From: Ann Lee <ann@home.example>
To: repairs@oakhouse.example
Date: Mon, 4 Jan 2027 08:15:00 +0000
Message-ID: <1@home.example>
Subject: Dripping tap

The kitchen tap drips all night.
