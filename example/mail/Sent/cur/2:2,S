From: repairs@oakhouse.example
To: ann@home.example
Date: Mon, 4 Jan 2027 08:16:00 +0000
Message-ID: <2@oakhouse.example>
In-Reply-To: <1@home.example>
Auto-Submitted: auto-replied
Subject: Re: Dripping tap

We have your message. If you smell gas, phone us.
