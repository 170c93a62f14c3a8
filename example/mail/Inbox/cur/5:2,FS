From: Bob Ito <bob@home.example>
To: repairs@oakhouse.example
Date: Thu, 7 Jan 2027 16:20:00 +0000
Message-ID: <5@home.example>
In-Reply-To: <4@home.example>
Subject: Re: Boiler

It has stopped altogether, and we have no heating.
