From: Ann Lee <ann@home.example>
To: repairs@oakhouse.example
Date: Wed, 6 Jan 2027 18:00:00 +0000
Message-ID: <3@home.example>
In-Reply-To: <2@oakhouse.example>
Subject: Re: Dripping tap

> We have your message. If you smell gas, phone us.
Any news?
