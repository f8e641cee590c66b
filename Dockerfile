# Packs a release, and takes out/ as its context. README.md has the commands.
FROM alpine:3
RUN adduser -D -H app && mkdir /data && chown app /data
COPY . /app/out/
USER app
WORKDIR /app
VOLUME /data
ENV HOST=0.0.0.0 PORT=8080 DATA=/data/store
EXPOSE 8080
CMD ["/app/out/main"]
